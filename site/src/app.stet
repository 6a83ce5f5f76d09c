import icons { Icon }
import extra/undo
import widgets/dialog
import widgets/shortcuts
import widgets/toasts
import widgets/tooltips
import ./desk
import ./rules/changes { Change }
import ./rules/docket { Docket }
import ./rules/losses { NamedCompletion }
import ./selection
import ./text/dates
import ./views/backup_question { BackupQuestion }
import ./views/commands { Commands }
import ./views/move_planner { MovePlanner }
import ./views/step_editor { StepEditor }
import ./views/unreadable_warning { UnreadableWarning }
import ./views/workspace { Workspace }

// The whole grid is cleared, or replaced by a backup, only after the clerk has agreed to it.
claim before desk.clear(_) { dialog.confirm returned true }
claim before desk.open_backup(backup, counted) { agreed_to(backup, counted) }

// The saved grid is written by `desk.save`, and the claims on `writes.carry_out` say how. Otherwise
// it's only put back in the place of a discarded text.
claim never uses Storage.set except [desk.save, desk.discard_unreadable]

// The text of a grid that can't be read is discarded only after she has agreed to it.
claim before desk.discard_unreadable(_) { dialog.confirm returned true }

// Apart from her edits, it changes only by a replacement that she agreed to, or by Undo or Redo.
// She also has to agree before a step is removed with completions.
claim before desk.save(write) {
  match write {
    :edits(_, wanted) =>
      wanted.all(change => needs_no_question(change)) or dialog.confirm returned true
    :clear(_) => dialog.confirm returned true
    :open_backup(backup, counted) => agreed_to(backup, counted)
    :restore(_, version) => came_from_history(version)
  }
}

spec fn needs_no_question(change: Change) -> Bool {
  not (change is :remove_step(_, counted) and counted != 0)
}

spec fn agreed_to(backup: Docket, counted: [NamedCompletion]) -> Bool {
  any backup_question.ask(asked, _) returned some(agreed) { asked == backup and agreed == counted }
}

spec fn came_from_history(version: Docket) -> Bool {
  (any undo.History<Docket>.undo(_, found) returned true { found == version })
    or (any undo.History<Docket>.redo(_, found) returned true { found == version })
}

// What's kept for Undo is always a grid that a save has just replaced.
claim never uses undo.History.record except [desk.keep_for_undo]
claim never uses undo.History.change

claim before desk.keep_for_undo(version) {
  any desk.save(_) returned was { was == version }
}

type Shortcut = undo | redo | close

// As a const, this would need a proof that each is a valid shortcut before the claims above passed.
live keys: List<shortcuts.Command<Shortcut>> = [
  shortcuts.Command { id: Shortcut.undo, label: "Undo", keys: "mod+z" },
  shortcuts.Command { id: Shortcut.redo, label: "Redo", keys: "mod+shift+z" },
  shortcuts.Command { id: Shortcut.close, label: "Close details", keys: "escape" },
]

view Page() {
  var listener = shortcuts.Listener()

  fn press(event: KeyEvent) {
    shortcut = @listener.press(event, @keys) else return
    match shortcut {
      :undo => desk.undo_change()
      :redo => desk.redo_change()
      :close => selection.close()
    }
  }

  <div class="app" on.keydown={press(event)}>
    <header class="masthead">
      <Icon name={icons.scale}/>
      <h1>"Remote Hearing Deadline Grid"</h1>
      <p class="today wide-only">
        "Today is {dates.weekday_name(desk.today)}, {dates.full(desk.today)}"
      </p>
      <div class="row end commands"><Commands/></div>
    </header>
    if desk.is_unsaved {
      <p class="alert danger unsaved" role="alert">
        "Your changes couldn't be saved in this browser, and will be lost when this tab closes. Save a backup from the File menu."
      </p>
    }
    <UnreadableWarning/>
    <main><Workspace/></main>
    <StepEditor/>
    <MovePlanner/>
    <BackupQuestion/>
    <dialog.ConfirmDialog/>
    <toasts.ToastList/>
    <tooltips.Tooltips/>
  </div>
}
