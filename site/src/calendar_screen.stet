// The planner's calendar: how much the line builds, when it's closed, and where it is.
import calls
import editing { Draft }
import text_search
import widgets/combobox { Option }
import widgets/dialog
import widgets/toasts
import ../../share/dates { Weekday }
import ../../src/calendar { Calendar, Closure }
import ./layout { Field }
import ./setup_layout { DialogButtons, Setup, StartField }

view CalendarScreen() at "/line/calendar" in Setup {
  live plant = await Server.calendar.get()

  <title>"Calendar"</title>
  <div class="columns top">
    <div class="stack">
      <PaceCard plant={@plant}/>
      <TimeZoneCard plant={@plant}/>
    </div>
    <ClosuresCard closures={@plant.closures}/>
  </div>
}

view PaceCard(plant: Calendar) {
  var is_changing = false

  <div class="card stack">
    <div class="row">
      <h2>"Pace"</h2>
      <button class="end" on.click={@is_changing = true}>"Change the pace"</button>
    </div>
    <ul class="list paces">
      <li><div>{plant.paces.first.label()}<small>"Now"</small></div></li>
      for change in plant.paces.changes key change.from {
        <li><div>{change.value.label()}<small>"From {dates.full(change.from)}"</small></div></li>
      }
    </ul>
    if @is_changing {
      <PaceDialog plant={plant} on.close={@is_changing = false}/>
    }
  </div>
}

view PaceDialog(plant: Calendar, on.close) {
  live decision = calls.deciding_on(plant.paces)

  // allow(unchecked-edit): `decision` stops a save if someone else has changed it.
  var pace = Draft.of(plant.paces.latest())

  <dialog.Dialog aria-label="New pace" on.close={on.close()}>
    <h2>"New pace"</h2>
    <form
      edits={edit @pace}
      key={1}
      on.submit={
        await Server.calendar.set_pace(@decision.seen, form)
        on.close()
      }
    >
      <Field label="Units a day" type="number" value={edit @pace.units_per_day} required autofocus/>
      <fieldset>
        <legend>"Build days"</legend>
        <div class="weekdays">
          for day in Weekday.all {
            <label>
              <input type="checkbox" value={day} checked={edit @pace.weekdays}/>
              {day.short()}
            </label>
          }
        </div>
      </fieldset>
      <StartField today={plant.today}/>
      <DialogButtons accept="Save" on.cancel={on.close()}/>
    </form>
  </dialog.Dialog>
}

view TimeZoneCard(plant: Calendar) {
  live zones = Server.calendar.time_zones()
  var zone = Draft.of(some(plant.time_zone))
  var search = ""
  live options = @zones.map(names => matching_zones(names, @search))

  <form
    class="card"
    edits={edit @zone}
    key={1}
    on.submit={
      await Server.calendar.set_time_zone(form)
      toasts.show("The time zone has been saved.", kind: :success)
    }
  >
    <h2>"Time zone"</h2>
    <p class="muted">
      "It's {dates.short(plant.today)} at the plant. Each day's sequence is fixed at midnight there."
    </p>
    <div class="row">
      <div class="grow">
        <combobox.SelectField
          value={edit @zone}
          aria-label="The plant's time zone"
          options={@options}
          saved={zone_option(plant.time_zone)}
          on.search={@search = value}
          required
        />
      </div>
      <button>"Save the time zone"</button>
    </div>
  </form>
}

fn zone_option(name: Str) -> Option { Option { value: name, label: name.replace("_", " ") } }

fn matching_zones(names: [Text], search: Str) -> List<Option> {
  var options = names.map(name => zone_option(name))
  options.retain(option => text_search.contains(option.label, search))
  options.truncate(50)
  options
}

view ClosuresCard(closures: List<Closure>) {
  <div class="card stack">
    <h2>"Closed days"</h2>
    if closures.is_empty() {
      <p class="muted">"No holidays or shutdowns are coming up."</p>
    }
    <ul class="list closures">
      for closure in closures {
        <li>
          <div>{dates.full(closure.date)}<small>{closure.reason}</small></div>
          <button
            class="ghost small"
            aria-label="Reopen {dates.full(closure.date)}"
            on.click={await Server.calendar.reopen(closure.date)}
          >
            "Reopen"
          </button>
        </li>
      }
    </ul>
    <form
      on.submit={
        await Server.calendar.close(form)
        form.reset()
      }
    >
      <div class="field-pair">
        <Field label="First day" name="first" type="date" required/>
        <Field label="Last day, if later" name="last" type="date"/>
      </div>
      <Field label="Reason" name="reason" placeholder="Maintenance" required/>
      <footer><button>"Close the line"</button></footer>
    </form>
  </div>
}
