// The planner's forms for adding and changing a feature.
import calls
import editing { Draft }
import time { Date }
import widgets/dialog
import ../../share/limits { Limit }
import ../../src/features { ListedFeature }
import ./layout { Field }
import ./setup_layout { DialogButtons, StartField }

// One run of positions, with as many fitted as the limit allows.
pub view LimitPicture(limit: Limit) {
  <div class="limit-picture" aria-hidden="true">
    for index in 0..limit.span { <span class.fitted={index < limit.most}></span> }
  </div>
}

pub view NewFeatureDialog(on.close) {
  var limit = Draft.of(Limit { most: 2, span: 5 })

  <dialog.Dialog aria-label="New feature" on.close={on.close()}>
    <h2>"New feature"</h2>
    <form
      edits={edit @limit}
      key={1}
      on.submit={
        _ = await Server.features.add(form)
        on.close()
      }
    >
      <Field label="Name" name="name" placeholder="Ice maker" required autofocus/>
      <LimitFields limit={edit @limit}/>
      <DialogButtons accept="Add" on.cancel={on.close()}/>
    </form>
  </dialog.Dialog>
}

pub view LimitDialog(feature: ListedFeature, today: Date, on.close) {
  live decision = calls.deciding_on(feature.limits)

  // allow(unchecked-edit): `decision` stops a save if someone else has changed it.
  var limit = Draft.of(feature.limits.latest())

  <dialog.Dialog aria-label="New limit" class="color-{feature.color}" on.close={on.close()}>
    <h2>"New limit for {feature.name}"</h2>
    <form
      edits={edit @limit}
      key={feature.id}
      on.submit={
        await Server.features.set_limit(feature.id, @decision.seen, form)
        on.close()
      }
    >
      <LimitFields limit={edit @limit}/>
      <StartField today={today}/>
      <DialogButtons accept="Save" on.cancel={on.close()}/>
    </form>
  </dialog.Dialog>
}

pub view RenameDialog(feature: ListedFeature, on.close) {
  var name = Draft.of(feature.name)

  <dialog.Dialog aria-label="Rename the feature" on.close={on.close()}>
    <h2>"Rename {feature.name}"</h2>
    <form
      edits={edit @name}
      key={feature.id}
      on.submit={
        await Server.features.rename(feature.id, form)
        on.close()
      }
    >
      <Field label="Name" value={edit @name} required autofocus/>
      <DialogButtons accept="Save" on.cancel={on.close()}/>
    </form>
  </dialog.Dialog>
}

view LimitFields(edit limit: Draft<Limit>) {
  <div class="field-pair">
    <Field label="Fitted units, at most" type="number" value={edit @limit.most} required/>
    <Field label="In any run of" type="number" value={edit @limit.span} required/>
  </div>
  if @limit.value() is some(typed) { <LimitPicture limit={typed}/> }
}
