// What a new line shows until it has something to order.
import icons { Icon }
import ../../src/account
import ../../src/example

pub view FirstSteps() {
  live is_planner = Server.account.is_planner()

  <div class="empty">
    <Icon name={icons.refrigerator}/>
    <h2>"There's nothing to order yet"</h2>
    match @is_planner {
      some(true) => {
        <p>"Enter the features that slow your stations, and then the models that have them."</p>
        <div class="row">
          <a class="button primary" href="/line/features">"Set up the line"</a>
          <button on.click={await Server.example.load()}>"Load an example"</button>
        </div>
      }
      some(false) => <p>"The planner has to put a model on sale first."</p>
      none => {}
    }
  </div>
}
