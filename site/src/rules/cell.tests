import ./helpers { march, march_cell, march_work }

test "both ends of the allowed dates are on time" {
  expect march_cell(8, 12, done: []).progress() == :not_done
  expect march_cell(8, 12, done: [7]).progress() == :too_old(march(7))
  expect march_cell(8, 12, done: [8]).progress() == :on_time(march(8))
  expect march_cell(8, 12, done: [12]).progress() == :on_time(march(12))
  expect march_cell(8, 12, done: [13]).progress() == :late(march(13))
}

test "a step with no earliest date never gets too old" {
  expect march_cell(none, 12, done: [-900]).progress() == :on_time(march(-900))
}

test "the best of several completions counts, in whatever order they were recorded" {
  expect march_cell(8, 12, done: [15, 10, 2, 9]).progress() == :on_time(march(10))
  expect march_cell(8, 12, done: [17, 2, 15]).progress() == :late(march(15))
  expect march_cell(8, 12, done: [4, 2]).progress() == :too_old(march(4))
}

test "a step needs repeating until one of its completions is fresh, however many it has" {
  expect not march_cell(8, 12, done: []).needs_repeating()
  expect march_cell(8, 12, done: [2]).needs_repeating()
  expect march_cell(8, 12, done: [2, 7]).needs_repeating()
  expect not march_cell(8, 12, done: [2, 8, 7]).needs_repeating()
  expect not march_cell(8, 12, done: [13, 2]).needs_repeating()
}

test "a single allowed day isn't a conflict, and doing the step doesn't hide one" {
  expect not march_cell(12, 12, done: []).has_conflict()
  expect march_cell(15, 12, done: []).has_conflict()
  expect march_cell(15, 12, done: [15]).has_conflict()
}

test "a conflict or an old completion needs attention until the step is done" {
  expect march_cell(15, 12, done: []).needs_attention(march(1))
  expect march_cell(8, 12, done: [2]).needs_attention(march(3))
  expect not march_cell(15, 12, done: [15]).needs_attention(march(16))
}

test "a step is overdue from the day after its deadline, until it's done or redone" {
  expect not march_cell(8, 12, done: []).is_overdue(march(12))
  expect march_cell(8, 12, done: []).is_overdue(march(13))
  expect march_cell(8, 12, done: [2]).is_overdue(march(13))
  expect not march_cell(8, 12, done: [13]).is_overdue(march(13))
}

// How a step stands that repeats on a move, when its hearing is on March 23.
fn progress_of(done: List<Work>) -> Progress {
  Cell { ..march_cell(8, 12), done, only_for: march(23) }.progress()
}

test "in a step that repeats on a move, only work for the hearing's own date counts" {
  expect progress_of([march_work(9)]) == :on_time(march(9))
  expect progress_of([march_work(9, hearing: 22)]) == :too_old(march(9))
  expect progress_of([march_work(9, hearing: 24)]) == :too_old(march(9))
  expect progress_of([march_work(11, hearing: 22), march_work(9)]) == :on_time(march(9))
  expect progress_of([march_work(9, hearing: 22), march_work(15)]) == :late(march(15))
}

test "a step that repeats on a move still has its earliest date" {
  expect progress_of([march_work(7)]) == :too_old(march(7))
}
