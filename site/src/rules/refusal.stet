// Why a change to the docket wasn't made.

// `gone` means that the hearing or the step has been removed, and `out_of_date` that it's no longer
// as the clerk saw it. `miscounted` means that she was told the wrong number of completions.
pub type Refusal =
  | circle
  | too_many_steps
  | name_taken(by: Text)
  | needed_by(step: Text)
  | in_future
  | held_too_soon
  | finished
  | gone
  | out_of_date
  | miscounted
