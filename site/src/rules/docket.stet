// Everything that the clerk has entered. No deadline is kept here, so none can go out of date.
import json { Json }
import ./calendar { Calendar }
import ./days { EnteredDay }
import ./rulebook { Rulebook, StepId }
import ./schedule { Schedule }

pub type HearingId = distinct Int

pub data Hearing { key id: HearingId, name: Text, day: EnteredDay }

pub data Completion { hearing: HearingId, step: StepId, day: EnteredDay }

// `is_example` stays true until the clerk says that the made-up rules are now hers.
pub data Docket {
  rulebook: Rulebook,
  calendar: Calendar,
  hearings: List<Hearing>,
  completions: List<Completion>,
  is_example: Bool = false,
} where Set.of(hearings.map(hearing => hearing.id)).size == hearings.size

pub Docket is Json

pub fn Docket.empty() -> Docket {
  Docket { rulebook: Rulebook.empty(), calendar: Calendar {}, hearings: [], completions: [] }
}

pub fn Docket.hearing(self, id: HearingId) -> Hearing? {
  @hearings.first_where(hearing => hearing.id == id)
}

pub fn Docket.schedule(self, hearing: Hearing) -> Schedule {
  // Every cell has the dates that its rules give, and this hearing's own completions.
  claim result.hearing_day == hearing.day
  claim every step in @rulebook.steps { result.follows(step, @calendar, @done_for(hearing.id)) }

  Schedule(@rulebook, @calendar, hearing.day, @done_for(hearing.id))
}

fn Docket.done_for(self, hearing: HearingId) -> List<(StepId, Int)> {
  claim every step: StepId {
    every day: EnteredDay {
      result.has((step, day)) == @completions.has(Completion { hearing, step, day })
    }
  }

  @completions.filter(it => it.hearing == hearing).map(it => (it.step, Int(it.day)))
}

pub fn Docket.new_hearing_id(self) -> HearingId {
  claim every hearing in @hearings { hearing.id != result }

  HearingId((@hearings.map(hearing => Int(hearing.id)).max() else 0) + 1)
}

pub fn Docket.new_step_id(self) -> StepId {
  StepId((@rulebook.steps.map(step => Int(step.id)).max() else 0) + 1)
}
