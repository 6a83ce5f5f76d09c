// The completions that opening a backup would lose.
import ../example
import ./days { Day, EnteredDay }
import ./docket { Docket }

// A completion as the clerk knows it. Ids won't do, since in a backup one may be another case's.
pub data NamedCompletion { case: Text, step: Text, day: EnteredDay }

// Those of `mine` that the backup lacks, latest first. Each of the backup's stands for only one.
pub fn lost_to(backup: Docket, mine: Docket, today: Day) -> List<NamedCompletion> {
  claim if example.is_untouched(mine, today) {
    result.is_empty()
  } else {
    every named: NamedCompletion {
      result.count(it => it == named)
        == max(times_recorded(mine, named) - times_recorded(backup, named), 0)
    }
  }

  claim every at in 1..result.size { result[at - 1].day >= result[at].day }

  if example.is_untouched(mine, today) { return [] }
  var lost = unmatched(named_completions(mine), named_completions(backup))
  lost.sort_by(it => (-it.day, it.case[..], it.step[..]))
  lost
}

fn named_completions(docket: Docket) -> List<NamedCompletion> {
  claim every named: NamedCompletion {
    result.count(it => it == named) == times_recorded(docket, named)
  }

  cases = Map.of(docket.hearings, it => (it.id, it.name))
  steps = Map.of(docket.rulebook.steps, it => (it.id, it.name))
  docket.completions.map(it => NamedCompletion {
    case: cases[it.hearing],
    step: steps[it.step],
    day: it.day,
  })
}

fn unmatched(mine: [NamedCompletion], theirs: [NamedCompletion]) -> List<NamedCompletion> {
  claim every named: NamedCompletion {
    result.count(it => it == named)
      == max(mine.count(it => it == named) - theirs.count(it => it == named), 0)
  }

  var spare = Map<NamedCompletion, Int>()
  for at, named in theirs {
    invariant every other: NamedCompletion {
      (spare.get(other) else 0) == theirs[..at].count(it => it == other)
    }

    spare.get_or_insert(named, 0) += 1
  }

  var found = List<NamedCompletion>()
  for at, named in mine {
    invariant every other: NamedCompletion {
      excess = mine[..at].count(it => it == other) - theirs.count(it => it == other)
      found.count(it => it == other) == max(excess, 0)
        and (spare.get(other) else 0) == max(-excess, 0)
    }

    edit left = spare.get_or_insert(named, 0)
    if left > 0 { left -= 1 } else { found.push(named) }
  }

  found
}

// Each completion that was there is still there or was counted, however many share its names.
pub spec fn counts_every_loss(counted: [NamedCompletion], was: Docket, now: Docket) -> Bool {
  every named: NamedCompletion {
    times_recorded(was, named) <= times_recorded(now, named) + counted.count(it => it == named)
  }
}

spec fn times_recorded(docket: Docket, named: NamedCompletion) -> Int {
  docket.completions.count(
    it => it.day == named.day
      and docket.hearing(it.hearing)?.name == named.case
      and docket.rulebook.step(it.step)?.name == named.step
  )
}
