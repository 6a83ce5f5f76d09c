// The buttons that act on the whole grid.
import icons { Icon }
import uploads
import widgets/dialog
import widgets/menus
import widgets/toasts
import ../desk
import ../rules/changes
import ../rules/days { date_of }
import ../rules/losses
import ../text/exports
import ./backup_question
import ./removal { ask_and_remove }

pub view Commands() {
  <button
    class="ghost icon"
    aria-label="Undo"
    data-tip="Undo"
    disabled={not desk.can_undo}
    on.click={desk.undo_change()}
  >
    <Icon name={icons.undo_2}/>
  </button>
  <button
    class="ghost icon"
    aria-label="Redo"
    data-tip="Redo"
    disabled={not desk.can_redo}
    on.click={desk.redo_change()}
  >
    <Icon name={icons.redo_2}/>
  </button>
  <uploads.FileButton
    class="ghost icon"
    aria-label="Open a backup"
    data-tip="Open a backup"
    accept=".json"
    multiple={false}
    on.files={for file in value { open_backup(file) }}
  >
    <Icon name={icons.folder_open}/>
  </uploads.FileButton>
  <menus.Menu class="ghost">
    view label() { "File" <Icon name={icons.chevron_down}/> }
    <menus.MenuItem on.click={save_backup()}>"Save a backup"</menus.MenuItem>
    <menus.MenuItem
      on.click={download(exports.spreadsheet(desk.docket, desk.today), "csv", "text/csv")}
    >
      "Save as a spreadsheet"
    </menus.MenuItem>
    <menus.MenuItem on.click={Window.print()}>"Print"</menus.MenuItem>
    <menus.MenuItem on.click={start_empty()}>"Clear the grid…"</menus.MenuItem>
  </menus.Menu>
}

pub fn save_backup() {
  download(exports.backup(desk.docket), "json", "application/json")
}

fn download(text: Str, extension: Str, content_type: Str) {
  Files.download(
    Files.from_bytes("deadlines-{date_of(desk.today)}.{extension}", content_type, text)
  )
}

action open_backup(file: File) {
  queue if running

  text = await Files.read_text(file)
  opened = exports.read_backup(text else "") else {
    toasts.show("That file isn't a backup from this page, so nothing was changed.", kind: :error)
    return
  }

  at_first = losses.lost_to(opened, desk.docket, desk.today)
  loop {
    counted = await backup_question.ask(opened, at_first) else return

    // It's refused if another tab has changed what would be lost, and this one hadn't heard.
    desk.open_backup(opened, counted) catch _ { continue }
    return
  }
}

pub action hold_past_hearings() {
  skip if running

  // Only the hearings that she's told of are marked, whatever another tab does meanwhile.
  shown = copy desk.docket
  wanted = changes.holding_the_past(shown, desk.today)
  if wanted.is_empty() { return toasts.show("No open hearing is dated before today.") }
  if await dialog.confirm(
    "Mark {wanted.size.with_noun("past hearing", "past hearings")} as held?",
    detail: "That's every open hearing dated before today. Any of them can be reopened.",
    accept: "Mark held",
  ) {
    desk.apply_as_of(shown, wanted) catch refusal { desk.warn(refusal) }
  }
}

pub action start_empty() {
  skip if running

  _ = await ask_and_remove(:grid)
}
