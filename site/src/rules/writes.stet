// Every way in which the saved docket can change.
import ../example
import ./changes { Change, removes }
import ./days { Day }
import ./docket { Docket, HearingId }
import ./losses { NamedCompletion, counts_every_loss }
import ./refusal { Refusal }
import ./rulebook { StepId, has_distinct_ids }

// `restore` is for Undo and Redo. `shown` is the docket that the clerk was looking at, and
// `counted` has the completions that she was told a backup would lose, or how many a clear would.
pub type Write =
  | edits(shown: Docket, wanted: List<Change>)
  | restore(shown: Docket, version: Docket)
  | clear(counted: Int)
  | open_backup(backup: Docket, counted: List<NamedCompletion>)

// Returns the docket as it was, which is what Undo has to bring back.
pub fn carry_out(edit docket: Docket, write: Write, today: Day) -> Docket {
  claim if succeeds {
    result == old docket and leads(write, old docket, docket, today)
  }

  claim if fails { identical(docket, old docket) }

  // Edits are refused only if one of them is out of date, or would be refused in its turn, and a
  // backup or a clear only if she was told of other losses.
  claim fails == match write {
    :edits(shown, wanted) => wanted.any(change => not change.means_the_same(shown, old docket))
      or after_each(wanted, old docket, today) is none
    :open_backup(backup, counted) => counted != losses.lost_to(backup, old docket, today)
    :clear(counted) => counted != old docket.completions.size
    :restore(_, _) => false
  }

  // An edit never lands on a hearing or a step that isn't as the clerk saw it.
  claim if write is :edits(shown, _) { spares_the_unseen(shown, old docket, docket) }

  // Opening a backup never drops a completion of hers that the question didn't count.
  claim if write is :open_backup(_, counted) and not example.is_untouched(old docket, today) {
    counts_every_loss(counted, old docket, docket)
  }

  before = copy docket
  proof has_distinct_ids(before.rulebook)
  match write {
    :edits(shown, wanted) => {
      if wanted.any(change => not change.means_the_same(shown, docket)) { fail Refusal.out_of_date }
      var edited = copy docket
      for at, change in wanted {
        invariant after_each(wanted[at..], edited, today) == after_each(wanted, before, today)
        invariant account_for(wanted, before, edited) and spares_the_unseen(shown, before, edited)

        changes.apply(edit edited, change, today)
      }

      docket = edited
    }
    :restore(shown, version) => if docket == shown { docket = version }
    :clear(counted) => {
      if docket.completions.size != counted { fail Refusal.miscounted }
      docket = Docket.empty()
    }
    :open_backup(backup, counted) => {
      if losses.lost_to(backup, docket, today) != counted { fail Refusal.out_of_date }
      docket = backup
    }
  }

  before
}

pub spec fn leads(write: Write, from: Docket, to: Docket, today: Day) -> Bool {
  match write {
    :edits(_, wanted) => after_each(wanted, from, today) == to and account_for(wanted, from, to)
    // Undo and Redo never erase work that the clerk hasn't seen.
    :restore(shown, version) => to == if shown == from { version } else { from }
    :clear(_) => to == Docket.empty()
    :open_backup(backup, _) => to == backup
  }
}

// The docket once each change has been made in turn, or none if one of them is refused.
spec fn after_each(wanted: [Change], docket: Docket, today: Day) -> Docket? {
  first = wanted.first() else return docket
  after_each(wanted[1..], try changes.preview(docket, first, today), today)
}

// Each completion that has come or gone was asked for.
spec fn account_for(wanted: [Change], was: Docket, now: Docket) -> Bool {
  was.completions.all(it => now.completions.has(it) or wanted.any(change => removes(change, it)))
    and now.completions.all(it => was.completions.has(it) or wanted.has(:record(it)))
}

// What she hasn't seen stays as it is, and nothing is marked done, chosen or ordered on it.
spec fn spares_the_unseen(shown: Docket, was: Docket, now: Docket) -> Bool {
  was.hearings.all(it => shown.hearings.has(it) or now.hearings.has(it))
    and was.rulebook.steps.all(it => shown.rulebook.steps.has(it) or now.rulebook.steps.has(it))
    and every done in now.completions {
      was.completions.has(done) or has_seen(shown, was, done.hearing, done.step)
    }
    and every cell, is_needed in now.choices {
      was.choices.get(cell) == is_needed or has_seen(shown, was, cell.0, cell.1)
    }
    and every cell, day in now.orders {
      was.orders.get(cell) == day or has_seen(shown, was, cell.0, cell.1)
    }
}

// A cell's hearing and step are saved just as she saw them.
spec fn has_seen(shown: Docket, saved: Docket, hearing: HearingId, step: StepId) -> Bool {
  shown.hearing(hearing) == saved.hearing(hearing)
    and shown.rulebook.step(step) == saved.rulebook.step(step)
}
