// What the clerk should know before she relies on the grid.
import ../desk
import ./commands
import ./step_editor

pub view Notices() {
  if desk.docket.is_example {
    <div class="notice">
      <p>
        <b>"This is an example."</b> " Its rules and closures are made up. Try moving a hearing."
      </p>
      <button class="small primary" on.click={commands.start_empty()}>"Start my own grid"</button>
      <button class="small ghost" on.click={desk.apply_or_warn(:adopt_example)}>
        "Keep this one"
      </button>
    </div>
  } else if desk.rulebook.steps.is_empty() {
    <div class="notice">
      <p>
        <b>"Each column is a step,"</b>
        " such as a notice or a connection test, with your rule for its deadline."
      </p>
      <button class="small primary" on.click={step_editor.add_step()}>"Add the first step"</button>
    </div>
  }
}
