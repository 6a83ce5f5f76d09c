// A docket as it's written in the browser's storage and in backups, by this release or an earlier
// one.
import json { Json }
import ./calendar { Calendar }
import ./days { EnteredDay }
import ./docket { Choices, Completion, Entries, Hearing, HearingId, Orders }
import ./rulebook { Step, StepId }

pub data Stored {
  steps: List<Step>,
  calendar: Calendar,
  hearings: List<Hearing>,
  completions: List<StoredCompletion>,
  choices: Choices = Map(),
  orders: Orders = Map(),
  is_example: Bool = false,
}

pub Stored is Json { steps as "rulebook" }

// Earlier releases wrote no `hearing_day`.
pub data StoredCompletion {
  hearing: HearingId,
  step: StepId,
  day: EnteredDay,
  hearing_day: EnteredDay? = none,
}

pub fn Stored.of(take entries: Entries) -> Stored {
  claim result.entries() == entries

  Entries { steps, calendar, hearings, completions, choices, orders, is_example } = take entries
  Stored {
    steps,
    calendar,
    hearings,
    completions: completions.map(it => StoredCompletion {
      hearing: it.hearing,
      step: it.step,
      day: it.day,
      hearing_day: it.hearing_day,
    }),
    choices,
    orders,
    is_example,
  }
}

pub fn Stored.entries(take self) -> Entries {
  // A completion keeps the date that it remembers, or else takes its hearing's date here.
  claim result.completions.size == @completions.size
  claim every at, stored in @completions {
    found = result.completions[at]
    (found.hearing, found.step, found.day) == (stored.hearing, stored.step, stored.day)
      and match stored.hearing_day {
        some(remembered) => found.hearing_day == remembered
        none => @hearings.all(it => it.id != stored.hearing)
          or @hearings.any(it => it.id == stored.hearing and it.day == found.hearing_day)
      }
  }

  Stored { steps, calendar, hearings, completions, choices, orders, is_example } = take self
  hearing_days = Map.of(hearings, it => (it.id, it.day))

  // One that has no hearing is dropped or refused next, whatever date it's given.
  dated = completions.map(it => Completion {
    hearing: it.hearing,
    step: it.step,
    day: it.day,
    hearing_day: it.hearing_day else (hearing_days.get(it.hearing) else it.day),
  })

  Entries { steps, calendar, hearings, completions: dated, choices, orders, is_example }
}
