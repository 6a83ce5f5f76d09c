import icons { Icon }
import ./desk
import ./text/dates
import ./views/grid { Grid }

view Page() {
  <div class="app">
    <header class="masthead">
      <Icon name={icons.scale}/>
      <h1>"Remote Hearing Deadline Grid"</h1>
      <p class="today wide-only">
        "Today is {dates.weekday_name(desk.today)}, {dates.full(desk.today)}"
      </p>
    </header>
    <main><Grid/></main>
  </div>
}
