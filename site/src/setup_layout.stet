// What the planner's screens share.
import router
import time { Date }
import widgets/tabs
import ../../share/dates
import ./layout { Shell }

table Section | label: Str {
  features    | "Features"
  models      | "Models"
  calendar    | "Calendar"
}

pub view Setup(children: view()) in Shell {
  live section = Section.from_name(router.segments().last() else "") else :features

  <h1>"Line setup"</h1>
  <tabs.Tabs
    id="setup"
    aria-label="Line setup"
    items={Section.all}
    selected={@section}
    on.select={router.push("/line/{value.name}")}
  >
    view label(tab) { {tab.label} }
  </tabs.Tabs>
  <tabs.Panel id="setup" class="stack setup-panel">children()</tabs.Panel>
}

// The day on which a change is to start, which can't be before tomorrow.
pub view StartField(today: Date) {
  live tomorrow = dates.add_days(today, 1)

  <div>
    <label>
      "Starting on"
      <input name="from" type="date" value="{@tomorrow}" min="{@tomorrow}" required/>
      <small>
        "Earlier days stay as they are. This replaces any change that was to start later."
      </small>
    </label>
  </div>
}

pub view DialogButtons(accept: Str, on.cancel) {
  <footer>
    <button type="button" on.click={on.cancel()}>"Cancel"</button>
    <button class="primary">{accept}</button>
  </footer>
}
