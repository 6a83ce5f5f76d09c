import icons { Icon }
import widgets/shortcuts
import widgets/toasts
import widgets/tooltips
import ./desk
import ./selection
import ./text/dates
import ./views/move_planner { MovePlanner }
import ./views/step_editor { StepEditor }
import ./views/workspace { Workspace }

type Shortcut = undo | redo | close

const commands: List<shortcuts.Command<Shortcut>> = [
  shortcuts.Command { id: Shortcut.undo, label: "Undo", keys: "mod+z" },
  shortcuts.Command { id: Shortcut.redo, label: "Redo", keys: "mod+shift+z" },
  shortcuts.Command { id: Shortcut.close, label: "Close details", keys: "escape" },
]

view Page() {
  var listener = shortcuts.Listener()

  fn press(event: KeyEvent) {
    shortcut = @listener.press(event, commands) else return
    match shortcut {
      :undo => desk.undo_change()
      :redo => desk.redo_change()
      :close => selection.close()
    }
  }

  <div class="app" on.keydown={press(event)}>
    <header class="masthead">
      <Icon name={icons.scale}/>
      <h1>"Remote Hearing Deadline Grid"</h1>
      <p class="today wide-only">
        "Today is {dates.weekday_name(desk.today)}, {dates.full(desk.today)}"
      </p>
      <div class="row end commands">
        <button
          class="ghost icon"
          aria-label="Undo"
          data-tip="Undo"
          disabled={not desk.can_undo}
          on.click={desk.undo_change()}
        >
          <Icon name={icons.undo_2}/>
        </button>
        <button
          class="ghost icon"
          aria-label="Redo"
          data-tip="Redo"
          disabled={not desk.can_redo}
          on.click={desk.redo_change()}
        >
          <Icon name={icons.redo_2}/>
        </button>
      </div>
    </header>
    <main><Workspace/></main>
    <StepEditor/>
    <MovePlanner/>
    <toasts.ToastList/>
    <tooltips.Tooltips/>
  </div>
}
