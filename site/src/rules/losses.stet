// The completions that opening a backup would lose.
import ./days { EnteredDay }
import ./docket { Docket }

// A completion as the clerk knows it. Ids won't do, since in a backup one may be another case's.
pub data NamedCompletion { case: Text, step: Text, day: EnteredDay }

// Each completion that was there is still there or was counted, however many share its names.
pub spec fn counts_every_loss(counted: [NamedCompletion], was: Docket, now: Docket) -> Bool {
  every named: NamedCompletion {
    times_recorded(was, named) <= times_recorded(now, named) + counted.count(it => it == named)
  }
}

spec fn times_recorded(docket: Docket, named: NamedCompletion) -> Int {
  docket.completions.count(
    it => it.day == named.day
      and docket.hearing(it.hearing)?.name == named.case
      and docket.rulebook.step(it.step)?.name == named.step
  )
}
