// The fields of one counting rule, laid out to read as a sentence.
import ../rules/rulebook { Anchor, Rulebook }
import ../text/wording
import ./drafts { RuleDraft }

// `label` begins the name of each field, and `anchors` are the dates that the rule may count from.
pub view RuleFields(label: Str, rulebook: Rulebook, anchors: [Anchor], edit draft: RuleDraft) {
  live anchor_index: Int = anchors.find(@draft.anchor) else anchors.size

  <div class="sentence">
    <input
      class="length"
      inputmode="numeric"
      aria-label="{label}: how many days"
      placeholder="Days"
      value={edit @draft.length}
    />
    <select aria-label="{label}: kind of day" value={edit @draft.unit}>
      <option value="court_days">"court days"</option>
      <option value="calendar_days">"calendar days"</option>
    </select>
    <select aria-label="{label}: before or after" value={edit @draft.direction}>
      <option value="backward">"before"</option>
      <option value="forward">"after"</option>
    </select>
    <select
      class="anchor"
      aria-label="{label}: counted from"
      value={@anchor_index}
      on.change={@draft.anchor = anchors[value]}
    >
      for at, anchor in anchors key at {
        <option value="{at}">{wording.anchor_text(anchor, rulebook)}</option>
      }
    </select>
  </div>
  if @draft.may_roll() {
    <div class="sentence">
      <span>"If that's a closed day, roll"</span>
      <select aria-label="{label}: roll" value={edit @draft.roll}>
        <option value="backward">"earlier, to the court day before"</option>
        <option value="forward">"later, to the next court day"</option>
      </select>
    </div>
  } else {
    <small class="muted">
      "Court days skip weekends and your closures, so the count ends on a court day."
    </small>
  }
}
