// Keeps a saved grid that can't be read within the clerk's reach.
import ../desk
import ../rules/days { date_of }
import ../unreadable

pub view UnreadableWarning() {
  text = unreadable.texts.last() else return

  <div class="alert danger unreadable" role="alert">
    <p>
      <b>"A grid that was saved in this browser can't be read."</b>
      " Its text is kept, since somebody may be able to repair it. Open a backup, if you have one."
    </p>
    <button class="small" on.click={save_as_file(text)}>"Save its text as a file"</button>
  </div>
}

fn save_as_file(text: Str) {
  claim before Files.from_bytes(_, _, bytes) { bytes == text.bytes }
  claim never uses Storage.set

  Files.download(Files.from_bytes("unreadable-grid-{date_of(desk.today)}.txt", "text/plain", text))
}
