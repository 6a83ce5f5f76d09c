// Asks whether a backup may replace the grid, and says which completions that would lose.
import widgets/dialog
import ../desk
import ../rules/docket { Docket }
import ../rules/losses { NamedCompletion }
import ../text/dates
import ./commands

const most_listed = 10

// `at_first` is what would have been lost when she chose the file.
data Question { backup: Docket, at_first: List<NamedCompletion> }

var question: Question? = none
var agreed: List<NamedCompletion>? = none

// Returns the completions that she has agreed to lose, or none if she cancels.
pub fn ask(backup: Docket, at_first: [NamedCompletion]) -> List<NamedCompletion>? {
  @question = Question { backup, at_first }
  await until @question is none
  @agreed.take()
}

fn answer(take lost: List<NamedCompletion>?) {
  @agreed = lost
  @question = none
}

pub view BackupQuestion() {
  if @question is some(question) {
    lost = losses.lost_to(question.backup, desk.docket, desk.today)

    // A new list is a new question, so the rest of a double press can't agree to it.
    <QuestionDialog key={lost} question={question} lost={lost}/>
  }
}

view QuestionDialog(question: Question, lost: List<NamedCompletion>) {
  <dialog.AlertDialog
    aria-labelledby="backup-title"
    aria-describedby="backup-cost"
    on.close={answer(none)}
  >
    <h2 id="backup-title">"Replace this grid with the backup?"</h2>
    <div id="backup-cost" class="stack">
      if lost != question.at_first {
        <p class="alert warning">"Another tab has changed what would be lost."</p>
      }
      if lost.is_empty() { <p>"No completion would be lost."</p> } else { <Losses lost={lost}/> }
      <p class="muted">
        "The backup has {question.backup.hearings.size.with_noun("hearing", "hearings")}, and its own rules and closures."
      </p>
    </div>
    <footer>
      if not lost.is_empty() {
        <button on.click={commands.save_backup()}>"Save a backup of this grid"</button>
      }
      <button autofocus on.click={answer(none)}>"Cancel"</button>
      <button class="danger" on.click={answer(lost)}>"Replace"</button>
    </footer>
  </dialog.AlertDialog>
}

view Losses(lost: [NamedCompletion]) {
  <p class="danger"><b>"{lost.size.with_noun("completion", "completions")} would be lost:"</b></p>
  <ul>
    for at, done in lost[..min(lost.size, most_listed)] key at {
      <li>"{done.case}, {done.step}, {dates.short(done.day, desk.today)}"</li>
    }
  </ul>
  if lost.size > most_listed { <p>"and {(lost.size - most_listed).with_commas()} more."</p> }
}
