import ./helpers { adams, march, two_hearings }

fn names(items: [Item]) -> List<Text> { items.map(item => "{item.hearing.name} {item.step.name}") }

test "a deadline comes onto the agenda fourteen days ahead" {
  expect names(Agenda.of(two_hearings(), march(4)).upcoming) == ["Adams Booking"]
  expect names(Agenda.of(two_hearings(), march(5)).upcoming) == ["Adams Booking", "Adams Link test"]
}

test "the oldest trouble comes first" {
  expect names(Agenda.of(two_hearings(), march(4)).troubled) == ["Baker Booking", "Adams Reply"]
}

test "a finished hearing is on neither list" {
  var docket = two_hearings()
  docket.set_outcome(adams, each(:held, :vacated))
  agenda = Agenda.of(docket, march(4))
  expect names(agenda.troubled) == ["Baker Booking"] and agenda.upcoming.is_empty()
}
