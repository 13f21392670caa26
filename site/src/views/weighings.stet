// The form for both weighings. Each figure is saved as it's left, so the form can stay half filled.
import ../desk
import ../rules/job { Units }
import ../rules/load { Arm }
import ../rules/weighing { Balance, EmptyMoment, Wheel }
import ../wording { exact }
import ./corrections { Corrections }
import ./figure_fields { ArmField, WeightField, WithUnit }
import ./saved_on_change { SavedOnChange }

pub view Weighings() {
  <div class="stack weighings">
    <Aircraft/>
    <SavedOnChange class="stack"><LastWeighing/><FreshWeighing/></SavedOnChange>
    <Corrections/>
  </div>
}

view Aircraft() {
  <section class="card fields" aria-label="The job">
    <label>
      "Aircraft"
      <input
        placeholder="Registration and type"
        value={desk.open_job.aircraft}
        on.input={desk.save_typing(it => it.aircraft = copy value)}
      />
    </label>
    <label>
      "Units"
      <select aria-label="Units" value={desk.units} on.change={desk.change(it => it.units = value)}>
        for choice in Units.all { <option value={choice.name}>{choice.label}</option> }
      </select>
      <small>"This relabels the figures, and doesn't convert them."</small>
    </label>
  </section>
}

view LastWeighing() {
  live last = desk.open_job.last
  live given_arm: Arm? = if @last.balance is :arm(arm) { arm } else { none }
  live given_moment: EmptyMoment? = if @last.balance is :moment(moment) { moment } else { none }

  // A blank erases the balance only in the field that gave it.
  fn set_balance(balance: Balance?, was_given_here: Bool) {
    if balance is none and not was_given_here { return }
    desk.change(it => it.last.balance = balance else :unknown)
  }

  <section class="card stack">
    <hgroup>
      <h2>"Last weighing"</h2>
      <p>
        "From the last time it stood on scales. Give the moment or the center of gravity, and the other follows."
      </p>
    </hgroup>
    <div class="fields">
      <label>
        "Last weighed on"
        <input type="date" value={@last.date} on.change={desk.change(it => it.last.date = value)}/>
      </label>
      <WeightField
        label="Empty weight"
        weight={@last.weight}
        on.change={desk.change(it => it.last.weight = value)}
      />
      <WithUnit label="Moment" unit={wording.moment_unit(desk.units)}>
        <input
          aria-label="Moment"
          value={@given_moment}
          placeholder={@last.load().map(whole => exact(whole.moment))}
          on.change={set_balance(
            value.map(moment => Balance.moment(moment)),
            @given_moment is not none,
          )}
        />
      </WithUnit>
      <WithUnit label="Center of gravity" unit={desk.units.arm}>
        <input
          aria-label="Center of gravity"
          value={@given_arm}
          placeholder={(@last.load()?.arm()).map(arm => exact(arm))}
          on.change={set_balance(value.map(arm => Balance.arm(arm)), @given_arm is not none)}
        />
      </WithUnit>
      <WeightField
        label="Tolerance per scale then, ±"
        hint="It should also cover the old report's rounding. Blank means zero."
        weight={@last.tolerance}
        on.change={desk.change(it => it.last.tolerance = value)}
      />
    </div>
  </section>
}

view FreshWeighing() {
  live fresh = desk.open_job.fresh

  <section class="card stack">
    <hgroup>
      <h2>"Today's weighing"</h2>
      <p>
        "Level. If the fuel, oil or loose gear isn't as it was last time, enter that below. Arms are measured aft from the same datum, and are negative ahead of it."
      </p>
    </hgroup>
    <div class="fields">
      <label>
        "Weighed on"
        <input
          type="date"
          value={@fresh.date}
          on.change={desk.change(it => it.fresh.date = value)}
        />
      </label>
      <WeightField
        label="Tolerance per scale, ±"
        weight={@fresh.tolerance}
        on.change={desk.change(it => it.fresh.tolerance = value)}
      />
      <ArmField
        label="Nose or tail wheel arm"
        arm={@fresh.single_arm}
        on.change={desk.change(it => it.fresh.single_arm = value)}
      />
      <ArmField
        label="Main wheel arm"
        arm={@fresh.main_arm}
        on.change={desk.change(it => it.fresh.main_arm = value)}
      />
    </div>
    for wheel in Wheel.all { <WheelReading wheel={wheel}/> }
  </section>
}

view WheelReading(wheel: Wheel) {
  live reading = desk.open_job.fresh.reading(wheel)
  live name = wording.wheel_name(wheel, desk.open_job.fresh)

  <div class="wheel fields">
    <WeightField
      label="{@name} reading"
      weight={@reading.gross}
      on.change={desk.change(it => it.fresh.reading(wheel).gross = value)}
    />
    <WeightField
      label="{@name} tare"
      weight={@reading.tare}
      on.change={desk.change(it => it.fresh.reading(wheel).tare = value)}
    />
    if @reading.net() is some(net) { <output>"Net {exact(net)} {desk.units.weight}"</output> }
  </div>
}
