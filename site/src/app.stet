import icons { Icon }
import widgets/dialog
import widgets/shortcuts
import widgets/toasts
import widgets/tooltips
import ./desk
import ./selection
import ./text/dates
import ./views/commands { Commands }
import ./views/move_planner { MovePlanner }
import ./views/step_editor { StepEditor }
import ./views/workspace { Workspace }

// The whole grid is cleared, or replaced by a backup, only after the clerk has agreed to it.
claim before desk.replace_docket(_) { dialog.confirm returned true }

type Shortcut = undo | redo | close

const keys: List<shortcuts.Command<Shortcut>> = [
  shortcuts.Command { id: Shortcut.undo, label: "Undo", keys: "mod+z" },
  shortcuts.Command { id: Shortcut.redo, label: "Redo", keys: "mod+shift+z" },
  shortcuts.Command { id: Shortcut.close, label: "Close details", keys: "escape" },
]

view Page() {
  var listener = shortcuts.Listener()

  fn press(event: KeyEvent) {
    shortcut = @listener.press(event, keys) else return
    match shortcut {
      :undo => desk.undo_change()
      :redo => desk.redo_change()
      :close => selection.close()
    }
  }

  <div class="app" on.keydown={press(event)}>
    <header class="masthead">
      <Icon name={icons.scale}/>
      <h1>"Remote Hearing Deadline Grid"</h1>
      <p class="today wide-only">
        "Today is {dates.weekday_name(desk.today)}, {dates.full(desk.today)}"
      </p>
      <div class="row end commands"><Commands/></div>
    </header>
    <main><Workspace/></main>
    <StepEditor/>
    <MovePlanner/>
    <dialog.ConfirmDialog/>
    <toasts.ToastList/>
    <tooltips.Tooltips/>
  </div>
}
