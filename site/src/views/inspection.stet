// What to look for on the aircraft, and what has been seen so far.
import ../desk
import ../inquiry
import ../rules/item { Item }
import ../rules/margin { Margin }
import ../rules/suggestions { Suggestions }
import ../rules/verdict { Verdict }
import ../wording
import ./saved_on_change { SavedOnChange }
import ./suggestion_card { SuggestionCard }

pub view Inspection(on.finish) {
  live inspected = desk.items
    .filter(listed => listed.sighting != :unchecked)
    .sorted_by(listed => listed.is_ruled_out())

  // A button goes away when it's pressed, and this takes the focus in its place.
  <div class="stack inspection" tabindex="-1">
    <section class="stack">
      <h2>"What to look for"</h2>
      if desk.comparison is some(comparison) and inquiry.found is some(found) {
        if Verdict(comparison) is :settled(more) {
          doubt = if more == 0 { "their own error" } else { "their own error and the fuel's" }
          <p class="advice">
            "Nothing more. What's left is too small for these scales to tell from {doubt}, and stays on the worksheet as unexplained."
          </p>
          <button class="primary" on.click={on.finish()}>"Review the worksheet"</button>
        } else if found.total == 0 {
          <p class="advice">
            "No one, two or three of the unchecked items fit. Look over the aircraft, and put whatever you find on the equipment list. Check the leveling, fuel and tare too, and remember paint and repairs."
          </p>
        } else {
          <SuggestionList found={found} margin={comparison.margin}/>
        }
      } else {
        <p class="advice">"Suggestions appear once the weighings can be compared."</p>
      }
    </section>
    if not @inspected.is_empty() {
      <section class="stack">
        <h2>"Inspected"</h2>
        <SavedOnChange>
          <ul class="card findings">
            for listed in @inspected { <Finding listed={listed}/> }
          </ul>
        </SavedOnChange>
      </section>
    }
  </div>
}

view SuggestionList(found: Suggestions, margin: Margin) {
  <p class="advice">
    "{found.total.with_noun("explanation fits", "explanations fit")} both the weight and the balance."
    if found.lead is some(lead) {
      " Check "
      <strong>{lead.item.name}</strong>
      " first: it's in {lead.mentions.with_commas()} of them."
    }
  </p>
  for index, offered in found.best key index {
    <SuggestionCard
      number={index + 1}
      offered={offered}
      margin={margin}
      class.drawn={index == inquiry.drawn_index}
      on.pointerenter={inquiry.point_at(index)}
      on.focusin={inquiry.point_at(index)}
    />
  }
  if found.total > found.best.size {
    <button on.click={inquiry.show_more()}>"Show more"</button>
  }
  <small class="muted">
    "A fit can be a coincidence, so confirm a change only once you've seen it on the aircraft. The dots show how far off the scales would have to be."
  </small>
}

view Finding(listed: Item) {
  <li>
    <div>
      <strong>{listed.name}</strong>
      <small
        class.installed={listed.is_confirmed() and listed.sighting == :present}
        class.removed={listed.is_confirmed() and listed.sighting == :absent}
      >
        if listed.is_confirmed() {
          "{wording.finding_text(listed)}: {wording.weight_at_arm(listed.unlogged_change().weight, listed.arm, desk.units)}"
        } else {
          "Ruled out: it's as recorded"
        }
      </small>
    </div>
    <button
      class="ghost small"
      aria-label="Reopen {listed.name}"
      on.click={desk.inspect(listed.id, :unchecked)}
    >
      "Reopen"
    </button>
    <input
      aria-label="Note on {listed.name}"
      placeholder="Note for the worksheet"
      value={listed.note}
      on.change={desk.annotate(listed.id, value.trim())}
    />
  </li>
}
