import ./helpers { adams, march, notice, two_hearings }

test "a stray or repeated completion is refused, or dropped if the browser has already saved it" {
  var entries = two_hearings().entries()
  expect Docket.of(entries) == two_hearings()
  entries.completions.push(
    each(
      Completion { hearing: HearingId(3), step: notice, day: march(1), hearing_day: march(23) },
      entries.hearings[0].completion(StepId(5), march(1)),
      entries.completions[0],
    )
  )
  expect Docket.of(entries) is none
  expect json.try_decode<Docket>(json.encode(Stored.of(entries))) == two_hearings()
}

test "a saved docket isn't read if two hearings share an id" {
  var entries = two_hearings().entries()
  entries.hearings.push(Hearing { id: adams, name: "Cruz", day: march(30) })
  expect json.try_decode<Docket>(json.encode(Stored.of(entries))) is none
}

test "steps that the browser has saved under one name are numbered, and keep their completions" {
  var entries = two_hearings().entries()
  for at, name in ["Notice", "Notice (2)", "notice ", "Link test"] { entries.steps[at].name = name }
  docket = json.decode<Docket>(json.encode(Stored.of(entries)))
  entries.steps[2].name = "notice (3)"
  expect docket.entries() == entries
}

test "a stray choice is refused, or dropped if the browser has already saved it" {
  var docket = two_hearings()
  docket.choose(adams, notice, false)
  var entries = docket.entries()
  entries.choices[each((HearingId(3), notice), (adams, StepId(5)))] = false
  expect Docket.of(entries) is none
  expect json.try_decode<Docket>(json.encode(Stored.of(entries))) == docket
}

test "a stray order is refused, or dropped if the browser has already saved it" {
  var docket = two_hearings()
  docket.enter_order(adams, notice, march(3))
  var entries = docket.entries()
  entries.orders[each((HearingId(3), notice), (adams, StepId(5)))] = march(4)
  expect Docket.of(entries) is none
  expect json.try_decode<Docket>(json.encode(Stored.of(entries))) == docket
}
