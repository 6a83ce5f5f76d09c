// The form in which the clerk enters, changes or removes the date of a judge's order.
import icons { Icon }
import time
import ../desk
import ../rules/cell { Deadline }
import ../rules/days { date_of, entered_day }
import ../rules/docket { HearingId }
import ../rules/rulebook { StepId }
import ../text/explanation
import ../text/wording { limit_text }

pub view OrderForm(hearing: HearingId, step: StepId, deadline: Deadline) {
  var date: time.Date? = none
  var problem: Text? = none

  live saved_date = deadline.order.map(order => date_of(order.day))

  // Undo or another tab can change the order too. A key would take the keyboard from the form.
  task follow_the_order {
    restart on @saved_date

    (@date, @problem) = (@saved_date, none)
  }

  fn enter() {
    if entered_day(@date) is some(day) {
      desk.apply_or_warn(:enter_order(hearing, step, day))
    } else {
      @problem = "Give the order's date, in a year from 1900 to 2199."
    }
  }

  fn remove() {
    if desk.apply_or_warn(:remove_order(hearing, step)) { Window.focus("order-date") }
  }

  <form on.submit={enter()} on.input={@problem = none}>
    <label>
      "Date that an order gives" <input id="order-date" type="date" value={edit @date}/>
    </label>
    <button>
      if deadline.is_by_order() { "Change order" } else { "Enter order" }
    </button>
  </form>
  if @problem is some(message) { <small class="danger" role="alert">{message}</small> }
  if deadline.order is some(order) {
    <div class="order">
      <div>
        <p>{explanation.order_text(order, desk.today)}</p>
        <p>"The rule alone gives {limit_text(deadline.by_rule, desk.today)}."</p>
      </div>
      <button
        class="ghost icon small"
        aria-label="Remove the order"
        data-tip="Remove the order"
        on.click={remove()}
      >
        <Icon name={icons.trash_2}/>
      </button>
    </div>
  }
}
