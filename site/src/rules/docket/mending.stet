// Reads the docket that's saved in the browser, and mends what it can.
part of docket

pub Docket is Json

// What's saved in the browser may be the clerk's only copy, so it's mended rather than refused.
pub Docket is StandIn {
  fn stand_in(self) -> Stored { Stored.of(@entries()) }

  fn from_stand_in(take stored: Stored) -> Docket? { Docket.of(stored.entries().mended()) }
}

// Drops what's stray or repeated, and numbers the steps that share a name.
fn Entries.mended(take self) -> Entries {
  claim every found in result.completions { @completions.has(found) }
  claim every kept in @completions {
    result.completions.has(kept) or not is_a_cell(@steps, @hearings, (kept.hearing, kept.step))
  }

  claim lacks_only_strays(self, @choices, result.choices)
  claim lacks_only_strays(self, @orders, result.orders)

  // No hearing, closure or rule is lost on the way.
  claim result.hearings == @hearings and result.calendar == @calendar
  claim differ_only_in_name(result.steps, @steps)
  claim if @all_fit() and have_distinct_names(@steps) { result == self }

  ids = @ids()
  Entries {
    ..self,
    steps: with_names_apart(@steps),
    completions: Set.of(@completions.filter(it => ids.has((it.hearing, it.step)))).into_list(),
    choices: @choices.filter((cell, _) => ids.has(cell)),
    orders: @orders.filter((cell, _) => ids.has(cell)),
  }
}

spec fn lacks_only_strays<V: Equal>(
  entries: Entries,
  was: Map<(HearingId, StepId), V>,
  now: Map<(HearingId, StepId), V>,
) -> Bool {
  (every cell, value in now { was.get(cell) == value }) and every cell, value in was {
    now.get(cell) == value or not is_a_cell(entries.steps, entries.hearings, cell)
  }
}

spec fn differ_only_in_name(some_steps: [Step], others: [Step]) -> Bool {
  some_steps.size == others.size
    and every at, step in some_steps { Step { ..step, name: others[at].name } == others[at] }
}

fn with_names_apart(steps: [Step]) -> List<Step> {
  claim differ_only_in_name(result, steps)
  claim if have_distinct_names(steps) { result == steps }

  var renamed = List<Step>(), taken = Set<Text>()
  for at, step in steps {
    invariant if have_distinct_names(steps) { renamed == steps[..at] }
    invariant every key in taken { renamed.any(it => unicode.name_key(it.name) == key) }

    name = free_name(step.name, taken)
    taken.add(unicode.name_key(name))
    renamed.push(Step { ..step, name })
  }

  renamed
}

fn free_name(wanted: Str, taken: Set<Text>) -> Text {
  if not taken.has(unicode.name_key(wanted)) { return wanted }
  var number = 2
  loop {
    name = "{wanted.trim()} ({number})"
    if not taken.has(unicode.name_key(name)) { return name }
    number += 1
  }
}
