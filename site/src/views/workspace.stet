// Lays out the grid and the sidebar, side by side where there's room.
import extra/panes { Pane, Panes }
import widgets/dialog
import widgets/tabs
import ../selection
import ./closures { Closures }
import ./column_order { ColumnOrder }
import ./details { Details }
import ./grid { Grid }
import ./to_do { ToDo }

table Section | title: Str {
  grid        | "Grid"
  to_do       | "To do"
  closures    | "Closures"
  columns     | "Columns"
}

const wide_window = "(min-width: 900px)"

const layout = [
  Pane { label: "Grid", least: 480 },
  Pane { label: "Sidebar", size: 346, least: 320, most: 640 },
]

pub view Workspace() {
  var is_wide = Window.matches_media(wide_window)

  task follow_the_window {
    loop {
      await Window.wait_for(["resize"])
      @is_wide = Window.matches_media(wide_window)
    }
  }

  if @is_wide { <SideBySide/> } else { <OneAtATime/> }
}

view SideBySide() {
  <Panes panes={layout}>
    view pane(index) {
      if index == 0 { <Grid/> } else { <Sidebar/> }
    }
  </Panes>
}

view Sidebar() {
  // The sections are only hidden, so a form that's half filled is still there afterward.
  <aside class="sidebar" hidden={selection.subject is not none}>
    <Sections offered={Section.all[1..]}/>
  </aside>
  if selection.subject is some(subject) {
    // The key scrolls each new cell or report back to its top.
    move = if subject is :report { selection.reported } else { none }
    <aside class="sidebar padded" key={(subject, move)}><Details subject={subject}/></aside>
  }
}

view OneAtATime() {
  <Sections offered={Section.all}/>
  if selection.subject is some(subject) {
    <dialog.Sheet side={:bottom} aria-label="Details" on.close={selection.close()}>
      <Details subject={subject}/>
    </dialog.Sheet>
  }
}

view Sections(offered: [Section]) {
  var shown: Section = offered[0]

  <div class="sections">
    <tabs.Tabs
      id="sections"
      class="section-tabs"
      aria-label="Sections"
      items={offered}
      selected={@shown}
      on.select={@shown = value}
    >
      view label(section) { {section.title} }
    </tabs.Tabs>
    <tabs.Panel id="sections" class="section">
      match @shown {
        :grid => <Grid/>
        :to_do => <div class="padded"><ToDo/></div>
        :closures => <div class="padded"><Closures/></div>
        :columns => <div class="padded"><ColumnOrder/></div>
      }
    </tabs.Panel>
  </div>
}
