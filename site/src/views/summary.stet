// The answer so far: how the records and the scales compare.
import ../desk
import ../ruler { Ruler }
import ../rules/comparison { Comparison }
import ../rules/ledger
import ../rules/load { Load }
import ../rules/problem { problems_of }
import ../rules/scales { Scales }
import ../rules/verdict { Verdict }
import ../wording { exact, signed }
import ./airframe { Airframe }
import ./side_view { SideView }

pub view Summary() {
  <section class="summary dark" aria-label="Summary">
    if not desk.open_job.aircraft.is_blank() { <p class="aircraft">{desk.open_job.aircraft}</p> }
    if desk.comparison is some(comparison) {
      verdict = Verdict(comparison)
      <div class="verdict" class.settled={verdict is :settled(_)} role="status">
        <h2>{wording.verdict_headline(verdict, comparison, desk.units)}</h2>
        <p>{wording.verdict_detail(verdict, comparison, desk.units)}</p>
      </div>
      <SideView comparison={comparison} verdict={verdict}/>
      <Totals comparison={comparison}/>
    } else {
      <Problems/>
    }
  </section>
}

view Totals(comparison: Comparison) {
  live account = comparison.ledger

  <dl class="totals">
    <Total label={wording.weighed_label(comparison.today)} amount={@account.weighed}/>
    <Total label="On paper" amount={@account.on_paper()}/>
    <Difference label="Confirmed" amount={ledger.total(@account.confirmed)}/>
    <Difference label="Unexplained" amount={@account.unexplained}/>
  </dl>
}

view Total(label: Str, amount: Load) {
  <div>
    <dt>{label}</dt>
    <dd>"{exact(amount.weight)} {desk.units.weight}"</dd>
    if amount.arm() is some(arm) { <dd>"CG {exact(arm)} {desk.units.arm}"</dd> }
  </div>
}

view Difference(label: Str, amount: Load) {
  <div>
    <dt>{label}</dt>
    <dd>"{signed(amount.weight)} {desk.units.weight}"</dd>
    <dd>"{signed(amount.moment)} {wording.moment_unit(desk.units)}"</dd>
  </div>
}

view Problems() {
  // Until the wheels' arms are known, any nosewheel aircraft will do for the picture.
  live gear = desk.open_job.fresh.scales() else Scales { single_arm: 0, main_arm: 1, tolerance: 0 }

  <h2>"The weighings can't be compared yet"</h2>
  <svg class="waiting" viewBox="0 30 800 250" aria-hidden="true">
    <Airframe axis={Ruler(@gear)} has_tailwheel={@gear.has_tailwheel()}/>
  </svg>
  <ul class="problems">
    for i, problem in problems_of(desk.open_job) key i {
      <li>{wording.problem_text(problem, desk.open_job.fresh, desk.units)}</li>
    }
  </ul>
}
