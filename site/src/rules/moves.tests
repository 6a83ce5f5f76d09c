import ./helpers { adams, baker, closed_in_march, march, reply, two_hearings }

test "both sides of a report are counted around the clerk's closures" {
  var docket = two_hearings()
  docket.move_hearing(adams, march(29))
  link_test = shifts(docket, docket.hearings[0], march(30))[3]
  expect (link_test.before.deadline.day(), link_test.after.deadline.day()) == (march(24), march(25))
}

test "a closure can be what makes a step too old" {
  var docket = two_hearings()
  expect outlook(docket, docket.hearings[1], march(5), march(1)).repeats == 0

  // The link test was done on February 26, and its earliest date now rolls past that day.
  docket.calendar = closed_in_march(-2, -2)
  expect outlook(docket, docket.hearings[1], march(5), march(1)).repeats == 1
}

test "moved deadlines are counted in every hearing, whichever way they go" {
  var docket = two_hearings()
  closed = closed_in_march(2, 2)

  // Adams's reply is due later, and Baker's link test and booking earlier.
  expect deadlines_moved(docket, closed) == 3
  docket.calendar = closed
  expect deadlines_moved(docket, Calendar {}) == 3
}

test "a finished hearing has no deadline for a closure to move" {
  var docket = two_hearings()
  docket.set_outcome(baker, :vacated)
  expect deadlines_moved(docket, closed_in_march(2, 2)) == 1
}

test "a closure moves a deadline that's set by order only by closing its day" {
  var docket = two_hearings()
  docket.set_outcome(baker, :vacated)
  docket.enter_order(adams, reply, march(4))
  expect [2, 4].map(day => deadlines_moved(docket, closed_in_march(day, day))) == [0, 1]
}
