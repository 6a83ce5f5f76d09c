// Puts rules, cells and refusals into words.
import ../rules/cell { Cell, Deadline, Limit }
import ../rules/counting { Direction, Period }
import ../rules/days { Day }
import ../rules/refusal { Refusal }
import ../rules/rulebook { Anchor, Rule, Rulebook, Step, StepId, max_steps }
import ./dates

// Each tone is also the name of a class in Stet's look.
pub type Tone = primary | success | warning | danger | muted

pub data Flag { key label: Text, tone: Tone, is_done_late: Bool = false }

// Gives "5 court days before the hearing".
pub fn rule_text(rule: Rule, rulebook: Rulebook) -> Text {
  anchor = anchor_text(rule.anchor, rulebook)
  if rule.period.length == 0 { return "the same day as {anchor}" }
  side = if rule.period.direction is :forward { "after" } else { "before" }
  "{length_text(rule.period)} {side} {anchor}"
}

fn length_text(period: Period) -> Text {
  match period.unit {
    :court_days => period.length.with_noun("court day", "court days")
    :calendar_days => period.length.with_noun("calendar day", "calendar days")
  }
}

pub fn anchor_text(anchor: Anchor, rulebook: Rulebook) -> Text {
  match anchor {
    :hearing => "the hearing"
    :deadline_of(id) => "the {step_name(id, rulebook)} deadline"
    :completion_of(id) => "{step_name(id, rulebook)} is done"
  }
}

pub fn step_name(id: StepId, rulebook: Rulebook) -> Text {
  rulebook.step(id)?.name else "a removed step"
}

pub const on_request_label = "Only when asked for"
pub const repeats_label = "Repeat whenever the hearing moves"
pub const order_label = "By order"

// The settings that are on.
pub fn settings(step: Step) -> List<Text> {
  var labels = List<Text>()
  if step.is_on_request { labels.push(on_request_label) }
  if step.repeats_on_move { labels.push(repeats_label) }
  labels
}

pub table roll_text(roll: Direction) -> Str {
  :backward => "rolls earlier"
  :forward  => "rolls later"
}

// These two give "Thu, Mar 4", after a ≈ if the date is projected.
pub fn deadline_text(deadline: Deadline, today: Day) -> Text {
  date_text(deadline.day(), deadline.is_projected(), today)
}

pub fn limit_text(limit: Limit, today: Day) -> Text {
  date_text(limit.day(), limit.is_projected, today)
}

fn date_text(day: Day, is_projected: Bool, today: Day) -> Text {
  mark = if is_projected { "≈ " } else { "" }
  "{mark}{dates.with_weekday(day, today)}"
}

pub fn flags(cell: Cell, today: Day) -> List<Flag> {
  claim result.has(Flag { label: "No possible day", tone: :danger }) == cell.has_conflict()
  claim result.has(Flag { label: "Overdue", tone: :danger }) == cell.is_overdue(today)
  claim result.any(flag => flag.tone is :warning) == cell.needs_repeating()

  // A step that was done late has a red flag, and no calm one.
  claim if cell.is_needed and cell.progress() is :late(_) {
    not result.is_empty() and result.all(flag => flag.tone is :danger)
  }

  // A step that isn't needed says so, and nothing else unless it has no possible day.
  claim result.has(Flag { label: "Not needed", tone: :muted }) == not cell.is_needed
  claim if not cell.is_needed {
    result.size == if cell.has_conflict() { 2 } else { 1 }
  }

  var found = List<Flag>()
  if cell.has_conflict() { found.push(Flag { label: "No possible day", tone: :danger }) }
  if progress_flag(cell, today) is some(flag) { found.push(flag) }
  if cell.is_overdue(today) { found.push(Flag { label: "Overdue", tone: :danger }) }
  if cell.is_outstanding() and cell.deadline.day() == today {
    found.push(Flag { label: "Due today", tone: :primary })
  }

  found
}

fn progress_flag(cell: Cell, today: Day) -> Flag? {
  if not cell.is_needed { return Flag { label: "Not needed", tone: :muted } }
  match cell.progress() {
    :not_done => none
    :on_time(day) => Flag { label: "Done {dates.short(day, today)}", tone: :success }
    :late(day) => Flag {
      label: "Done late, {dates.short(day, today)}",
      tone: :danger,
      is_done_late: true,
    }
    :too_old(day) => Flag { label: "Repeat: done {dates.short(day, today)}", tone: :warning }
  }
}

// Says which date a completion was for.
pub fn purpose_text(hearing_day: Day, today: Day) -> Text {
  "for the hearing on {dates.short(hearing_day, today)}"
}

// `is_recount` says that another tab has changed the number since she was last asked.
pub fn loss_text(completions: Int, is_recount: Bool) -> Text {
  news = if is_recount { "{refusal_text(:miscounted)} " } else { "" }
  if completions == 0 { return "{news}No completion would go." }
  "{news}{completions.with_noun("completion", "completions")} would go in all, counting any in finished hearings."
}

pub fn not_a_date(typed: Str) -> Text {
  if typed.is_blank() { return "Type a date, such as Mar 15." }
  "“{typed.trim()}” isn't a date. Try one like Mar 15 or 2027-03-15."
}

pub fn refusal_text(refusal: Refusal) -> Text {
  match refusal {
    :circle => "These rules count in a circle. Count from the hearing, or from a step that doesn't depend on this one."
    :too_many_steps => "A grid can have up to {max_steps} steps."
    :name_taken(name) => "There's already a step called {name}."
    :needed_by(name) => "{name} counts from this step, so change that rule first."
    :in_future => "A step can't be marked done on a day that hasn't come yet."
    :held_too_soon => "A hearing can't be marked held before its day."
    :finished => "That hearing is finished, so reopen it first."
    :miscounted => "Another tab has changed how many completions would go."
    :gone => "That hearing or step has been removed."
    :out_of_date => "Another tab has changed or removed that hearing or step, so nothing was saved. Start again from the grid as it is now."
  }
}
