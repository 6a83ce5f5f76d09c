// Shows how one date was reached, on a calendar and then as a list of days.
import icons { Icon }
import ../desk
import ../rules/cell { Limit }
import ../rules/schedule { Schedule }
import ../rules/trail { Footprint, Role, trail }
import ../text/dates
import ../text/explanation
import ../text/wording
import ./weeks { Weeks }

// `title` is what the answer is called.
pub view DayByDay(title: Str, limit: Limit, schedule: Schedule) {
  live footprints = trail(desk.calendar, limit.count.start, limit.rule.period)

  <div class="stack">
    <p class="counting-rule">
      "Your rule: " <b>{wording.rule_text(limit.rule, desk.rulebook)}</b> "."
    </p>
    if limit.is_projected {
      <p class="muted">"≈ This date rests on a step that's still to be done, so it may change."</p>
    }
    <CountedWeeks footprints={@footprints} limit={limit}/>
    <ol class="trail" aria-label="Day by day">
      for at, footprint in @footprints key at {
        is_answer = at == @footprints.size - 1
        <li class.closed={not desk.calendar.is_open(footprint.day)} class.answer={is_answer}>
          <Mark role={footprint.role}/>
          <span>{dates.with_weekday(footprint.day, desk.today)}</span>
          <div>
            if at == 0 {
              <div>{explanation.start_text(limit, schedule, desk.rulebook)}</div>
            }
            if is_answer {
              "{title}"
            } else {
              "{explanation.remark(footprint, limit, desk.calendar)}"
            }
          </div>
        </li>
      }
    </ol>
  </div>
}

// The list says all that this does, so screen readers skip it.
view CountedWeeks(footprints: [Footprint], limit: Limit) {
  live ends = [limit.count.start, limit.count.landed, limit.count.day].sorted()

  <div aria-hidden="true">
    <Weeks first={@ends[0]} last={@ends[2]}>
      view square(day) {
        if footprints.first_where(it => it.day == day) is some(footprint) {
          <div class="visited" class.answer={day == limit.day()}><Mark role={footprint.role}/></div>
        }
      }
    </Weeks>
  </div>
}

view Mark(role: Role) {
  match role {
    :start => <span class="mark start"><Icon name={icons.flag}/></span>
    :counted(number) => <span class="mark counted">"{number}"</span>
    :skipped => <span class="mark">"–"</span>
    :rolled => <span class="mark rolled"><Icon name={icons.redo_dot}/></span>
  }
}
