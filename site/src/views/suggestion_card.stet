// One explanation, with buttons to confirm or rule out each of its items.
import ../desk
import ../rules/item { Item, Sighting }
import ../rules/ledger
import ../rules/load { Figure }
import ../rules/margin { Margin }
import ../rules/suggestions { Suggestion }
import ../wording { exact, signed }

pub view SuggestionCard(number: Int, offered: Suggestion, margin: Margin, ...article) {
  live shares = margin.scales.shares_of(margin.less_fuel(offered.leftover, offered.fuel_needed))

  <article class="card suggestion" aria-label="Explanation {number}" ...>
    <header>
      <h3>"Explanation {number}"</h3>
      <small class="muted">
        "Leaves {wording.weight_and_moment(offered.leftover, desk.units)}"
      </small>
    </header>
    <ul>
      for suspect in offered.items { <Suspect suspect={suspect}/> }
    </ul>
    if offered.fuel_needed != 0 {
      <p class="fuel-needed">{wording.fuel_needed_text(offered.fuel_needed, desk.units)}</p>
    }
    <footer>
      <Gauge
        label={wording.wheel_name(:single, desk.open_job.fresh)}
        error={@shares.0}
        tolerance={margin.scales.tolerance}
      />
      <Gauge label="Mains" error={@shares.1} tolerance={margin.scales.tolerance * 2}/>
    </footer>
  </article>
}

view Suspect(suspect: Item) {
  live line = ledger.missing_line(suspect)

  <li>
    <div>
      <strong>{suspect.name}</strong>
      <small class={@line.change.name}>
        "{@line.change.label}? {wording.weight_at_arm(@line.load.weight, @line.arm, desk.units)}"
      </small>
    </div>
    <button
      class="small"
      aria-label="Confirm {suspect.name}"
      on.click={desk.inspect(suspect.id, suspect.contrary_sighting())}
    >
      "Confirm"
    </button>
    <button
      class="ghost small"
      aria-label="Rule out {suspect.name}"
      on.click={desk.inspect(suspect.id, suspect.expected_sighting())}
    >
      "Rule out"
    </button>
  </li>
}

// How much of a scale's tolerance the explanation uses up. The ends of the bar are the limits.
view Gauge(label: Str, error: Figure, tolerance: Figure) {
  live percent = if tolerance == 0 { 50 } else { 50 + 50 * error.units / tolerance.units }

  <div class="gauge">
    <small>"{label} {signed(error)} of ±{exact(tolerance)} {desk.units.weight}"</small>
    <div class="bar"><span class="needle" style.left="{@percent}%"></span></div>
  </div>
}
