// The first screen, which draws a week of the line.
import icons { Icon }
import time { Date }
import ../../share/dates
import ../../src/drawings { Drawing }
import ../../src/schedule { Week }
import ./first_steps { FirstSteps }
import ./layout { Shell }
import ./sequence_drawing { Legend, SequenceDrawing }

view ScheduleScreen(from: Date? = none) at "/" in Shell {
  live week = await Server.schedule.week(from)

  <title>"Schedule"</title>
  if @week.has_models { <WeekView week={@week}/> } else { <h1>"Schedule"</h1> <FirstSteps/> }
}

view WeekView(week: Week) {
  <header>
    <hgroup>
      <h1>"Schedule"</h1>
      <p>"{dates.short(week.first)} to {dates.full(week.last)}"</p>
    </hgroup>
    <div class="row">
      <a class="button icon" href="/?from={dates.add_days(week.first, -7)}" aria-label="Earlier">
        <Icon name={icons.chevron_left}/>
      </a>
      <a class="button" href="/">"Today"</a>
      <a class="button icon" href="/?from={dates.add_days(week.first, 7)}" aria-label="Later">
        <Icon name={icons.chevron_right}/>
      </a>
    </div>
  </header>
  <WeekFigures week={week}/>
  <div class="stack">
    <Legend solid="Your orders"/>
    for day in week.days { <DayCard day={day} today={week.today}/> }
  </div>
}

view WeekFigures(week: Week) {
  live columns = week.days.flat_map(day => day.columns)
  live booked = @columns.count(column => column.unit is not none)
  live open =
    @columns.count(column => column.unit is none and week.today < column.date <= week.horizon)
  live mine = @columns.count(column => column.unit?.is_mine == true)

  <dl class="stats">
    <div><dt>"Units booked"</dt><dd>"{@booked} of {@columns.size}"</dd></div>
    <div><dt>"Open to order"</dt><dd>"{@open}"</dd></div>
    <div><dt>"Your units"</dt><dd>"{@mine}"</dd></div>
  </dl>
}

view DayCard(day: Drawing, today: Date) {
  live booked = day.columns.count(column => column.unit is not none)
  live has_marks = day.columns.any(column => column.marks.has(:blocked))

  if day.columns.is_empty() {
    <p class="day-off">"{dates.short(day.date)}: {day.closed_for else "not a build day"}"</p>
  } else {
    <article class="card stack day">
      <div class="row">
        <h2><a href="/days/{day.date}">{dates.short(day.date)}</a></h2>
        if day.date == today { <span class="badge primary">"Today"</span> }
        <span class="muted end booked">"{@booked} of {day.columns.size} booked"</span>
        <meter class="wide-only" aria-hidden="true" max={day.columns.size} value={@booked}></meter>
      </div>
      if @booked > 0 or @has_marks { <SequenceDrawing day={day}/> }
    </article>
  }
}
