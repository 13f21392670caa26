import ./job { filled_in }
import ./load { Figure }

test "each wheel counts at its own arm, less its tare" {
  ledger = compare(filled_in())?.ledger else panic("it's all filled in")
  expect ledger.weighed == Load { weight: 1014, moment: 41_240 }
  expect ledger.unexplained == Load { weight: 14, moment: 1240 }
}

test "a moment from the last report is used as it stands" {
  var job = filled_in()
  job.last.balance = :moment(40_003.5)
  expect compare(job)?.ledger.unexplained.moment == some(1236.5)
}

test "each wheel is allowed both tolerances, up to the largest, and the ledger stays as it was" {
  (today, then, together) = each(
    (Weight(1), Weight(0), Figure(1)),
    (Weight(0), Weight(0.01), Figure(0.01)),
    (Weight(100_000), Weight(100_000), Figure(200_000)),
  )
  var job = filled_in()
  (job.fresh.tolerance, job.last.tolerance) = (today, then)
  comparison = compare(job) else panic("it's all filled in")
  expect comparison.margin.scales == Scales { single_arm: -10, main_arm: 60, tolerance: together }
  expect comparison.ledger == compare(filled_in())?.ledger
}
