import ./correction { Correction }
import ./equipment { Listing }
import ./history { Entry }
import ./load { Figure }
import ./weighing { Reading }

fn day(text: Str) -> Date { Date.parse(text) else panic("that's not a date") }

fn filled_in() -> Job {
  Job {
    last: LastWeighing { date: day("2010-01-01"), weight: 1000, balance: :arm(40) },
    fresh: FreshWeighing {
      date: day("2020-01-01"),
      single_arm: -10,
      main_arm: 60,
      tolerance: 1,
      readings: [
        Reading { gross: 282, tare: 2 },
        Reading { gross: 371, tare: 1 },
        Reading { gross: 364 },
      ],
    },
    equipment: Equipment(),
  }
}

test "each wheel counts at its own arm, less its tare" {
  ledger = filled_in().compare()?.ledger else panic("it's all filled in")
  expect ledger.weighed == Load { weight: 1014, moment: 41_240 }
  expect ledger.unexplained == Load { weight: 14, moment: 1240 }
}

test "a moment from the last report is used as it stands" {
  var job = filled_in()
  job.last.balance = :moment(40_003.5)
  expect job.compare()?.ledger.unexplained.moment == some(1236.5)
}

test "a blank reading isn't taken for zero, and a tare can't outweigh its reading" {
  var job = filled_in()
  job.fresh.reading(:right).gross = none
  job.fresh.reading(:single).tare = 283
  expect job.problems() == [:tare_too_large(:single), :no_reading(:right)]
  expect job.compare() is none
}

test "three net readings of zero aren't compared, but a hundredth on any one wheel is" {
  var job = filled_in()
  job.fresh.readings = [Reading { gross: 2, tare: 2 }; 3]
  expect job.problems() == [:nothing_on_scales] and job.compare() is none

  wheel = each(Wheel.all)
  job.fresh.reading(wheel).gross = 2.01
  expect job.compare() is not none
  job.fresh.reading(wheel).gross = none
  expect job.problems() == [:no_reading(wheel)]
  job.fresh.reading(wheel).gross = 1.99
  expect job.problems() == [:tare_too_large(wheel)]
}

test "wheels at one station say nothing about balance" {
  var job = filled_in()
  job.fresh.single_arm = 60
  expect job.problems() == [:same_arms]
}

test "the last weighing has to come first" {
  var job = filled_in()
  job.last.date = day("2020-01-02")
  expect job.problems() == [:weighings_out_of_order]
}

test "an entry counts on the day of either weighing, but not outside them" {
  (date, is_counted) =
    each(("2009-12-31", false), ("2010-01-01", true), ("2020-01-01", true), ("2020-01-02", false))
  var job = filled_in()
  id = job.equipment.add(Listing { name: "Radio", weight: 5, arm: 20, was_aboard: true })
  job.equipment.record(id, Entry { date: day(date), change: :removed })
  expect (job.compare() is not none) == is_counted
}

test "a job reads back as it was saved, and other JSON isn't a job" {
  expect json.try_decode<Job>(json.encode(filled_in())) == filled_in()
  expect json.try_decode<Job>(`{"name":"something else"}`) is none
}

test "each wheel is allowed both tolerances, up to the largest, and the ledger stays as it was" {
  (today, then, together) = each(
    (Weight(1), Weight(0), Figure(1)),
    (Weight(0), Weight(0.01), Figure(0.01)),
    (Weight(100_000), Weight(100_000), Figure(200_000)),
  )
  var job = filled_in()
  (job.fresh.tolerance, job.last.tolerance) = (today, then)
  comparison = job.compare() else panic("it's all filled in")
  expect comparison.margin.scales == Scales { single_arm: -10, main_arm: 60, tolerance: together }
  expect comparison.ledger == filled_in().compare()?.ledger
}

test "the corrections have to leave some weight, and can't stand in for empty scales" {
  var job = filled_in()
  job.equipment.add_correction(Correction {
    name: "Ballast",
    weight: 1014,
    arm: 40,
    direction: :deducted,
  })

  expect job.problems() == [:nothing_left] and job.compare() is none

  job.equipment.add_correction(Correction {
    name: "Oil",
    weight: 0.01,
    arm: -20,
    direction: :added,
  })

  expect job.compare()?.ledger.weighed == some(Load { weight: 0.01, moment: 679.8 })

  job.equipment.delete_correction(job.equipment.corrections[0])
  job.fresh.readings = [Reading { gross: 0 }; 3]
  expect job.problems() == [:nothing_on_scales]
}
