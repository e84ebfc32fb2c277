// The planner's list of features and their limits.
import icons { Icon }
import time { Date }
import widgets/dialog
import widgets/menus
import ../../share/dates
import ../../src/features { ListedFeature }
import ./feature_dialogs { LimitDialog, LimitPicture, NewFeatureDialog, RenameDialog }
import ./setup_layout { Setup }

view FeaturesScreen() at "/line/features" in Setup {
  live listed = await Server.features.list()
  var is_adding = false

  <title>"Features"</title>
  <header class="row">
    <hgroup>
      <h2>"Features"</h2>
      <p>"Each one slows a station, which can fit only so many units in a row."</p>
    </hgroup>
    <button class="primary end" on.click={@is_adding = true}>
      <Icon name={icons.plus}/>
      "Add a feature"
    </button>
  </header>
  if @listed.features.is_empty() { <p class="empty">"There are no features yet."</p> }
  <div class="cards">
    for feature in @listed.features { <FeatureCard feature={feature} today={@listed.today}/> }
  </div>
  if @is_adding { <NewFeatureDialog on.close={@is_adding = false}/> }
}

type Change = limit | name

view FeatureCard(feature: ListedFeature, today: Date) {
  var changing: Change? = none

  <article class="card stack feature-card color-{feature.color}">
    <div class="row">
      <h3>{feature.name}</h3>
      <menus.Menu class="ghost icon small end" aria-label="More for {feature.name}">
        view label() { <Icon name={icons.ellipsis}/> }
        <menus.MenuItem on.click={@changing = :name}>"Rename"</menus.MenuItem>
        <menus.MenuItem on.click={await remove(feature)}>"Remove"</menus.MenuItem>
      </menus.Menu>
    </div>
    <p class="limit">{feature.limits.first.label()}</p>
    <LimitPicture limit={feature.limits.first}/>
    for change in feature.limits.changes key change.from {
      <p class="status warning coming">"{change.value.label()} from {dates.full(change.from)}"</p>
    }
    <p class="muted models">
      if feature.model_codes.is_empty() {
        "No model has it yet."
      } else {
        "Fitted to {feature.model_codes.join(", ")}"
      }
    </p>
    <button aria-label="Change the limit of {feature.name}" on.click={@changing = :limit}>
      "Change the limit"
    </button>
  </article>
  match @changing {
    some(:limit) => <LimitDialog feature={feature} today={today} on.close={@changing = none}/>
    some(:name) => <RenameDialog feature={feature} on.close={@changing = none}/>
    none => {}
  }
}

fn remove(feature: ListedFeature) {
  if await dialog.confirm("Remove {feature.name}?", accept: "Remove it", is_destructive: true) {
    await Server.features.remove(feature.id)
  }
}
