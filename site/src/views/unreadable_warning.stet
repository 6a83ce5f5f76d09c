// Keeps a saved grid that can't be read within the clerk's reach.
import widgets/dialog
import ../desk
import ../rules/days { date_of }
import ../unreadable

pub view UnreadableWarning() {
  text = unreadable.texts.last() else return

  <div class="alert danger unreadable" role="alert">
    <p>
      <b>"A grid that was saved in this browser can't be read."</b>
      " Its text is kept, since somebody may be able to repair it. Open a backup, if you have one."
      if unreadable.texts.size > 1 {
        " An earlier one is kept too, and is offered once this one is discarded."
      }
    </p>
    <button class="small" on.click={save_as_file(text)}>"Save its text as a file"</button>
    <button class="small ghost" on.click={discard(text)}>"Discard its text…"</button>
  </div>
}

fn save_as_file(text: Str) {
  claim before Files.from_bytes(_, _, bytes) { bytes == text.bytes }
  claim never uses Storage.set

  Files.download(Files.from_bytes("unreadable-grid-{date_of(desk.today)}.txt", "text/plain", text))
}

action discard(text: Text) {
  skip if running

  if await dialog.confirm(
    "Discard the text that can't be read?",
    detail: "Undo won't bring it back. The grid on the screen stays as it is.",
    accept: "Discard",
    is_destructive: true,
  ) {
    desk.discard_unreadable(text)
  }
}
