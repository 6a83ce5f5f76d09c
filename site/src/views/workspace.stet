// Lays out the grid and the sidebar, side by side where there's room.
import extra/panes { Pane, Panes }
import widgets/dialog
import ../selection
import ./details { Details }
import ./grid { Grid }

const wide_window = "(min-width: 900px)"

const layout = [
  Pane { label: "Grid", least: 480 },
  Pane { label: "Sidebar", size: 346, least: 320, most: 640 },
]

pub view Workspace() {
  var is_wide = Window.matches_media(wide_window)

  task follow_the_window {
    loop {
      await Window.wait_for(["resize"])
      @is_wide = Window.matches_media(wide_window)
    }
  }

  if @is_wide {
    <Panes panes={layout}>
      view pane(index) {
        if index == 0 { <Grid/> } else { <Sidebar/> }
      }
    </Panes>
  } else {
    <Grid/>
    if selection.subject is some(subject) {
      <dialog.Sheet side={:bottom} aria-label="Details" on.close={selection.close()}>
        <Details subject={subject}/>
      </dialog.Sheet>
    }
  }
}

view Sidebar() {
  // The key scrolls each new subject back to its top.
  <aside class="sidebar" key={selection.subject}>
    if selection.subject is some(subject) {
      <Details subject={subject}/>
    } else {
      <p class="muted">"Choose any date in the grid to see it counted day by day."</p>
    }
  </aside>
}
