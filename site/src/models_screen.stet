// The planner's list of models.
import editing { Draft }
import icons { Icon }
import extra/data_table
import widgets/dialog
import ../../src/features { ListedFeature, Tag }
import ../../src/models { Details, ListedModel }
import ./feature_tags { FeatureTag, FeatureTags }
import ./layout { Field }
import ./setup_layout { DialogButtons, Setup }

view ModelsScreen() at "/line/models" in Setup {
  live all_models = await Server.models.list()
  live listed = await Server.features.list()
  live table = data_table.table(@all_models, model => model.id, [
    data_table.column("details.code", "Code"),
    data_table.column("details.name", "Name"),
    data_table.column("features", "Features", cell_class: "wrap", has_data: false),
    data_table.column("details.is_retired", "Status"),
    data_table.actions_column("Edit", width: 80),
  ])
  var is_adding = false
  var editing_id: Text? = none

  <title>"Models"</title>
  <header class="row">
    <hgroup>
      <h2>"Models"</h2>
      <p>
        "Sales staff order these. A model's features decide how closely its units can be built."
      </p>
    </hgroup>
    <button class="primary end" on.click={@is_adding = true}>
      <Icon name={icons.plus}/>
      "Add a model"
    </button>
  </header>
  <data_table.DataTable table={@table} label="Models" empty="There are no models yet.">
    view cell(model, field) {
      <ModelCell model={model} field={field} on.edit={@editing_id = model.id}/>
    }
  </data_table.DataTable>
  if @is_adding {
    <NewModelDialog choices={@listed.features} on.close={@is_adding = false}/>
  }
  if @all_models.first_where(model => model.id == @editing_id) is some(model) {
    <EditModelDialog model={model} choices={@listed.features} on.close={@editing_id = none}/>
  }
}

view ModelCell(model: ListedModel, field: Str, on.edit) {
  match field {
    "details.code" => <strong>{model.details.code}</strong>
    "details.name" => "{model.details.name}"
    "features" => <FeatureTags tags={model.tags}/>
    "details.is_retired" if model.details.is_retired => <span class="status">"Retired"</span>
    "details.is_retired" => <span class="status success">"On sale"</span>
    else => <button class="ghost small" aria-label="Edit {model.details.code}" on.click={on.edit()}>
      "Edit"
    </button>
  }
}

view NewModelDialog(choices: List<ListedFeature>, on.close) {
  var draft = Draft<Details>.blank()

  <dialog.Dialog aria-label="New model" on.close={on.close()}>
    <h2>"New model"</h2>
    <form
      edits={edit @draft}
      key={1}
      on.submit={
        _ = await Server.models.add(form)
        on.close()
      }
    >
      <ModelFields model={edit @draft} choices={choices}/>
      <DialogButtons accept="Add" on.cancel={on.close()}/>
    </form>
  </dialog.Dialog>
}

view EditModelDialog(model: ListedModel, choices: List<ListedFeature>, on.close) {
  var draft = Draft.of(model.details)

  <dialog.Dialog aria-label="Edit the model" on.close={on.close()}>
    <h2>"Edit {model.details.code}"</h2>
    <form
      edits={edit @draft}
      key={model.id}
      on.submit={
        await Server.models.update(model.id, form)
        on.close()
      }
    >
      <ModelFields model={edit @draft} choices={choices}/>
      <label>
        <input type="checkbox" role="switch" checked={edit @draft.is_retired}/>
        "Retired, so it can't be ordered"
      </label>
      <DialogButtons accept="Save" on.cancel={on.close()}/>
    </form>
  </dialog.Dialog>
}

view ModelFields(edit model: Draft<Details>, choices: List<ListedFeature>) {
  // Another planner can remove a feature that's ticked here, and it stays in the draft until its
  // box is cleared.
  live ticked = @model.feature_ids.value() else []
  live removed = @ticked.filter(id => not choices.any(feature => feature.id == id))

  <div class="field-pair short-first">
    <Field label="Code" value={edit @model.code} placeholder="FD28" required autofocus/>
    <Field label="Name" value={edit @model.name} placeholder="French door, 28 cu ft" required/>
  </div>
  <fieldset>
    <legend>"Fitted with"</legend>
    if choices.is_empty() { <p class="muted">"The line has no features yet."</p> }
    for feature in choices {
      <label>
        <input type="checkbox" value={feature.id} checked={edit @model.feature_ids}/>
        <FeatureTag tag={Tag { id: feature.id, name: feature.name, color: feature.color }}/>
      </label>
    }
    for id in @removed {
      <label>
        <input type="checkbox" value={id} checked={edit @model.feature_ids}/>
        "A feature that has been removed"
      </label>
    }
  </fieldset>
}
