import ./docket { Docket }
import ./helpers {
  adams, cruz, day_of, grid_without_orders, grid_without_settings, march, mark_done, notice,
  three_hearings,
}

test "an older grid's completions take their hearing's date there" {
  docket = json.decode<Docket>(grid_without_settings)
  expect docket.completions.map(it => it.hearing_day)
    == [march(4), march(4), march(4), march(4), day_of("2027-02-24")]
  expect docket.completions == three_hearings().completions
  expect docket.hearings == three_hearings().hearings
  expect docket.rulebook.steps.all(step => not step.repeats_on_move and not step.is_on_request)
}

test "an older grid's completion is still dropped if it has no hearing" {
  text = grid_without_settings.replace(`"hearing":3`, `"hearing":4`)
  expect json.decode<Docket>(text).completions == three_hearings().completions[..4]
}

test "a completion is saved with the date that it remembers, and not its hearing's new one" {
  var docket = three_hearings()
  docket.move_hearing(adams, march(32))
  mark_done(edit docket, adams, notice, day_of("2027-02-16"))
  expect docket.completions.size == 6 and json.decode<Docket>(json.encode(docket)) == docket
}

test "a grid from before there were orders opens as it was, with none" {
  var docket = three_hearings()
  docket.choose(adams, notice, false)
  docket.set_outcome(cruz, :held)
  expect json.decode<Docket>(grid_without_orders) == docket
}
