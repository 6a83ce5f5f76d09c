import ./helpers { calendar_days, closed_in_march, court_days, crowded_calendar, march }

fn in_march(footprints: [Footprint]) -> List<(Int, Role)> {
  footprints.map(it => (it.day - march(0), it.role))
}

test "closed days are skipped when court days are counted" {
  expect in_march(trail(closed_in_march(5, 5), march(9), court_days(-2))) == [
    (9, :start), (8, :counted(1)), (7, :skipped), (6, :skipped), (5, :skipped), (4, :counted(2)),
  ]
}

test "a roll can turn back over days that were counted" {
  expect in_march(trail(Calendar {}, march(9), calendar_days(-3, roll: :forward))) == [
    (9, :start), (8, :counted(1)), (7, :counted(2)), (6, :counted(3)), (7, :rolled), (8, :rolled),
  ]
}

test "the counted days are numbered from 1 to the rule's length" (
  spans: [(u8, u8)],
  period: Period,
) {
  numbers = trail(crowded_calendar(spans), march(9), period).filter_map(footprint => {
    if footprint.role is :counted(number) { some(number) } else { none }
  })

  expect numbers == List.filled_by(period.length, at => Int(at) + 1)
}
