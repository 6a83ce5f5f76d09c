// What needs the clerk's attention, and what's due soon.
import ../desk
import ../keyboard
import ../rules/agenda { Agenda, Item, days_ahead }
import ../selection
import ../text/wording { deadline_text }
import ./step_cell { Flags }

pub view ToDo() {
  live waiting = Agenda.of(desk.docket, desk.today)

  <section id="to-do" tabindex="-1" aria-label="To-do list">
    <div class="troubled">
      <Items
        title="Needs attention"
        items={@waiting.troubled}
        empty="No open step is overdue, too old or impossible."
      />
    </div>
    <div class="upcoming">
      <Items
        title="Due within {days_ahead} days"
        items={@waiting.upcoming}
        empty="Nothing else is due."
      />
    </div>
  </section>
}

view Items(title: Str, items: [Item], empty: Str) {
  <h2>"{title} " <span class="badge">"{items.size}"</span></h2>
  if items.is_empty() { <p class="muted">{empty}</p> }
  <ul>
    for item in items key keyboard.cell_key(item.hearing.id, item.step.id) row_height 52 {
      <li>
        <button
          id="item-{keyboard.cell_key(item.hearing.id, item.step.id)}"
          class="plain item"
          on.click={selection.open_cell(item.hearing.id, item.step.id, :to_do_item, event)}
        >
          <b>{item.step.name}</b>
          <span class="due">{deadline_text(item.cell.deadline, desk.today)}</span>
          <small class="muted">{item.hearing.name}</small>
          <Flags cell={item.cell}/>
        </button>
      </li>
    }
  </ul>
}
