// The docket that's saved in this browser, and today's date.
import locale
import storage
import ./example
import ./rules/days { Day }

pub var today = local_today()

live store = storage.slot("docket", example.docket(@today), area: :unsent)

pub live docket = @store.value
pub live rulebook = @docket.rulebook

// The page may be left open overnight.
task follow_the_date {
  loop {
    await sleep(1m)
    @today = local_today()
  }
}

fn local_today() -> Day {
  (locale.local_date(Clock.now()) else panic("the browser has no time zone")).day_number()
}
