import ./changes { Change }
import ./docket { Completion, HearingId }
import ./helpers { adams, after, baker, day_of, march, notice, two_steps }
import ./rulebook { Step, StepId }

const today = march(1)
const adams_notice = NamedCompletion { case: "Adams", step: "Notice", day: day_of("2027-02-16") }
const adams_call = NamedCompletion { case: "Adams", step: "Test call", day: day_of("2027-02-26") }

test "a completion is kept only by one with exactly its case, its step and its date" {
  step = two_steps().rulebook.steps[0]
  done = two_steps().completions[0]
  respelled = after([:rename_hearing(adams, "adams")], from: two_steps())
  renamed = after([:save_step(Step { ..step, name: "Summons" })], from: two_steps())
  redated =
    after([:erase(done), :record(Completion { ..done, day: done.day + 1 })], from: two_steps())
  expect lost_to(two_steps(), two_steps(), today) == []
  expect lost_to(respelled, two_steps(), today) == [adams_call, adams_notice]
  expect lost_to(renamed, two_steps(), today) == [adams_notice]
  expect lost_to(redated, two_steps(), today) == [adams_notice]
}

test "a completion is kept though its hearing has another id or another date" {
  done = two_steps().completions
    .map(it => Change.record(Completion { ..it, hearing: baker, hearing_day: march(22) }))
  swapped = after([:rename_hearing(baker, "Adams"), :remove_hearing(adams)], from: two_steps())
  expect lost_to(after(done, from: swapped), two_steps(), today) == []
}

test "each completion in the backup stands for only one" {
  again = Completion {
    hearing: HearingId(3),
    step: notice,
    day: adams_notice.day,
    hearing_day: march(5),
  }

  twins = after([:add_hearing("Adams", march(5)), :record(again)], from: two_steps())
  expect lost_to(two_steps(), twins, today) == [adams_notice]
  expect lost_to(twins, two_steps(), today) == []
  expect lost_to(Docket.empty(), twins, today) == [adams_call, adams_notice, adams_notice]
}

test "the example has nothing to lose until it's touched" {
  untouched = example.docket(today)
  done = untouched.hearings[4].completion(StepId(1), today)
  expect lost_to(Docket.empty(), untouched, today) == []
  expect lost_to(untouched, after([:record(done)], from: untouched), today)
    == [NamedCompletion { case: "Pruitt v. Hale Transit", step: "Notice", day: today }]
  expect lost_to(Docket.empty(), after([:adopt_example], from: untouched), today).size == 12
}
