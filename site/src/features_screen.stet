// The planner's list of features and their limits.
import editing { Draft }
import icons { Icon }
import widgets/dialog
import ../../share/limits { Limit }
import ../../src/features { ListedFeature }
import ./layout { Field }
import ./setup_layout { DialogButtons, Setup }

view FeaturesScreen() at "/line/features" in Setup {
  live all_features = await Server.features.list()
  var is_adding = false

  <title>"Features"</title>
  <header class="row">
    <hgroup>
      <h2>"Features"</h2>
      <p>"Each one slows a station, which can fit only so many units in a row."</p>
    </hgroup>
    <button class="primary end" on.click={@is_adding = true}>
      <Icon name={icons.plus}/>
      "Add a feature"
    </button>
  </header>
  if @all_features.is_empty() { <p class="empty">"There are no features yet."</p> }
  <div class="cards">
    for feature in @all_features { <FeatureCard feature={feature}/> }
  </div>
  if @is_adding { <NewFeatureDialog on.close={@is_adding = false}/> }
}

view FeatureCard(feature: ListedFeature) {
  <article class="card stack feature-card color-{feature.color}">
    <h3>{feature.name}</h3>
    <p class="limit">{feature.limit.label()}</p>
    <LimitPicture limit={feature.limit}/>
  </article>
}

// One run of positions, with as many fitted as the limit allows.
view LimitPicture(limit: Limit) {
  <div class="limit-picture" aria-hidden="true">
    for index in 0..limit.span { <span class.fitted={index < limit.most}></span> }
  </div>
}

view NewFeatureDialog(on.close) {
  var limit = Draft.of(Limit { most: 2, span: 5 })

  <dialog.Dialog aria-label="New feature" on.close={on.close()}>
    <h2>"New feature"</h2>
    <form
      edits={edit @limit}
      key={1}
      on.submit={
        _ = await Server.features.add(form)
        on.close()
      }
    >
      <Field label="Name" name="name" placeholder="Ice maker" required autofocus/>
      <LimitFields limit={edit @limit}/>
      <DialogButtons accept="Add" on.cancel={on.close()}/>
    </form>
  </dialog.Dialog>
}

view LimitFields(edit limit: Draft<Limit>) {
  <div class="field-pair">
    <Field label="Fitted units, at most" type="number" value={edit @limit.most} required/>
    <Field label="In any run of" type="number" value={edit @limit.span} required/>
  </div>
  if @limit.value() is some(typed) { <LimitPicture limit={typed}/> }
}
