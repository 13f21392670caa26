// The aircraft from the side, with the unexplained load and the items that may account for it.
import unicode/wrapping
import ../desk
import ../inquiry
import ../ruler { Ruler, left_edge, right_edge }
import ../rules/comparison { Comparison }
import ../rules/ledger { Line }
import ../rules/load { Figure }
import ../rules/scales { Span }
import ../rules/verdict { Shift, Verdict }
import ../wording { signed }
import ./airframe { Airframe }

const middle = 400.0
const fuselage_y = 168
const ruler_y = 284
const first_label_y = 342
const label_height = 27

// This allows for a phone, where the lettering is largest.
const letter_width = 13.5

pub view SideView(comparison: Comparison, verdict: Verdict) {
  live axis = Ruler(comparison.margin.scales)
  live confirmed = comparison.ledger.confirmed
  live pinned = (@confirmed + inquiry.drawn_lines).sorted_by(line => line.arm)
  live labels = @pinned.map(line => label_for(line, @axis, @confirmed.has(line)))
  live height = first_label_y + label_height * @labels.sum(rows => rows.size) - 14

  <svg
    viewBox="0 0 800 {@height}"
    role="img"
    aria-label="The aircraft from the side, with the unexplained weight at its station"
  >
    <Airframe axis={@axis} has_tailwheel={comparison.margin.scales.has_tailwheel()}/>
    <Stations axis={@axis}/>
    match verdict {
      :blames_weight(arm, span) => <Burden
        axis={@axis}
        weight={comparison.ledger.unexplained.weight}
        arm={arm}
        span={span}
      />
      :blames_balance(way) => <Arrow way={way}/>
      :settled(_) | :blames_neither => {}
    }
    for i, line in @pinned key i {
      <Pin
        axis={@axis}
        line={line}
        label={@labels[i]}
        row={@labels[i + 1..].sum(rows => rows.size)}
        is_confirmed={@confirmed.has(line)}
      />
    }
  </svg>
}

view Stations(axis: Ruler) {
  <g class="stations">
    <line x1={left_edge} x2={right_edge} y1={ruler_y} y2={ruler_y}/>
    for station in axis.ticks() {
      x = axis.x_of(Figure(station))
      <line x1={x} x2={x} y1={ruler_y - 4} y2={ruler_y + 6}/>
      <text x={x} y={ruler_y + 26}>{station.with_commas().replace("-", "−")}</text>
    }
    if axis.shows(0) {
      <line class="datum" x1={axis.x_of(0)} x2={axis.x_of(0)} y1="84" y2={ruler_y}/>
      <text x={axis.x_of(0)} y="76">"Datum"</text>
    }
  </g>
}

// A gain presses down on the aircraft, and a loss lifts it. The band is where else it could be.
view Burden(axis: Ruler, weight: Figure, arm: Figure, span: Span) {
  live x = axis.x_of(arm)
  live label = "{signed(weight)} {desk.units.weight}"

  <g class="burden">
    <rect
      x={axis.x_of(span.forward)}
      y="44"
      width={axis.x_of(span.aft) - axis.x_of(span.forward)}
      height={ruler_y - 44}
    />
    if axis.shows(arm) {
      <path
        d="M-4-38H4V14H14L0 38-14 14H-4Z"
        transform="translate({@x} 92) rotate({if weight > 0 { 0 } else { 180 }})"
      />
      <line x1={@x} x2={@x} y1="130" y2={ruler_y}/>
      <text x={@x.clamp(90.0, 710.0)} y="32" text-anchor="middle">{@label}</text>
    } else if @x < middle {
      <text x={@x} y="32">"← {@label}, ahead of the nose"</text>
    } else {
      <text x={@x} y="32" text-anchor="end">"{@label}, behind the tail →"</text>
    }
  </g>
}

view Arrow(way: Shift) {
  <g class="burden">
    <path
      d="M-80-4H56V-14L80 0 56 14V4H-80Z"
      transform="translate({middle} 60) rotate({if way == :aft { 0 } else { 180 }})"
    />
    <text x={middle} y="32" text-anchor="middle">
      "What's unexplained moves the balance {way.name}"
    </text>
  </g>
}

fn runs_aft(x: F64) -> Bool { x < 500.0 }

// An SVG doesn't wrap its text, so this splits a name into rows that fit beside its pin.
fn label_for(line: Line, axis: Ruler, is_confirmed: Bool) -> List<Text> {
  x = axis.x_of(line.arm)
  room = (if runs_aft(x) { right_edge - x } else { x - left_edge }) / letter_width
  letters = room.floor().to_int() else panic("a pin is on the drawing")
  mark = if is_confirmed { " ✓" } else { "?" }
  place = if axis.shows(line.arm) { "" } else { " (off the drawing)" }

  var rows = List<Text>()
  for row in wrapping.at_spaces("{line.name}{mark}{place}", room, word => F64(word.char_count())) {
    // The space stays, so that the name can still be copied or searched for.
    if not rows.is_empty() { rows[rows.size - 1] += " " }
    rows += row.chars.list().chunks(letters).map(piece => piece.map(c => "{c}").join(""))
  }

  rows
}

// Each name has its rows to itself. They run aft where there's room, and the aftmost is on top, so
// they seldom cross another's line.
view Pin(axis: Ruler, line: Line, label: List<Text>, row: Int, is_confirmed: Bool) {
  live x = axis.x_of(line.arm)
  live label_y = first_label_y + label_height * row
  live side = if runs_aft(@x) { 1.0 } else { -1.0 }

  <g class="pin {line.change.name}" class.confirmed={is_confirmed}>
    <line x1={@x} x2={@x} y1={fuselage_y} y2={@label_y + 3}/>
    <circle cx={@x} cy={fuselage_y} r="11"/>
    <path d="M{@x - 5.0} {fuselage_y}h10"/>
    if line.change == :installed { <path d="M{@x} {fuselage_y - 5}v10"/> }
    <text text-anchor={if @side > 0.0 { "start" } else { "end" }}>
      for i, words in label key i {
        <tspan x={@x + 8.0 * @side} y={@label_y + label_height * i}>{words}</tspan>
      }
    </text>
  </g>
}
