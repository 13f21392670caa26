// Fields for weights, arms and moments, each with its unit beside it.
import ../desk
import ../rules/load { Arm, Weight }

pub view WeightField(label: Str, weight: Weight?, hint: Str = "", on.change: Weight?) {
  <WithUnit label={label} unit={desk.units.weight} hint={hint}>
    <input aria-label={label} inputmode="decimal" value={weight} on.change={on.change(value)}/>
  </WithUnit>
}

// This asks for no number pad, since a phone's has no minus sign for an arm ahead of the datum.
pub view ArmField(label: Str, arm: Arm?, on.change: Arm?) {
  <WithUnit label={label} unit={desk.units.arm}>
    <input aria-label={label} value={arm} on.change={on.change(value)}/>
  </WithUnit>
}

// An item's two figures, for a form that needs them both.
pub view WeightAndArm(edit weight: Weight?, edit arm: Arm?) {
  <div class="fields">
    <WithUnit label="Weight" unit={desk.units.weight}>
      <input required aria-label="Weight" inputmode="decimal" value={edit @weight}/>
    </WithUnit>
    <WithUnit label="Arm" unit={desk.units.arm}>
      <input required aria-label="Arm" value={edit @arm}/>
    </WithUnit>
  </div>
}

pub view WithUnit(label: Str, unit: Str, hint: Str = "", children: view()) {
  <label>
    {label}
    <span class="input">children() <span class="muted">{unit}</span></span>
    if not hint.is_empty() { <small>{hint}</small> }
  </label>
}
