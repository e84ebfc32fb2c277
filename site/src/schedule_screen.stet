// The first screen, which shows what the line is to build.
import ./layout { Shell }

view ScheduleScreen() at "/" in Shell {
  <title>"Schedule"</title>
  <h1>"Schedule"</h1>
  <p class="empty">"Nothing has been ordered yet."</p>
}
