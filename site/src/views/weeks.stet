// A calendar of the whole weeks from one day to another.
import ../desk
import ../rules/days { Day, date_of, monday_of }
import ../text/dates

pub view Weeks(first: Day, last: Day, square: view(Day)) {
  <div class="weeks">
    for name in dates.weekday_names {
      <span class="weekday" aria-hidden="true">{name.first_bytes(3)}</span>
    }
    for day in monday_of(first)..monday_of(last) + 7 {
      <div
        class="square"
        class.closed={not desk.calendar.is_open(day)}
        class.today={day == desk.today}
      >
        <span class="number" aria-hidden="true">
          if day == monday_of(first) or date_of(day).day == 1 { <b>"{dates.short_month(day)} "</b> }
          "{date_of(day).day}"
        </span>
        square(day)
      </div>
    }
  </div>
}
