import ./comparison { compare }
import ./correction { Correction }
import ./equipment { Listing }
import ./history { Entry }
import ./job { day, filled_in }
import ./load { Load }
import ./weighing { Reading }

test "a blank reading isn't taken for zero, and a tare can't outweigh its reading" {
  var job = filled_in()
  job.fresh.reading(:right).gross = none
  job.fresh.reading(:single).tare = 283
  expect problems_of(job) == [:tare_too_large(:single), :no_reading(:right)]
  expect compare(job) is none
}

test "three net readings of zero aren't compared, but a hundredth on any one wheel is" {
  var job = filled_in()
  job.fresh.readings = [Reading { gross: 2, tare: 2 }; 3]
  expect problems_of(job) == [:nothing_on_scales] and compare(job) is none

  wheel = each(Wheel.all)
  job.fresh.reading(wheel).gross = 2.01
  expect compare(job) is not none
  job.fresh.reading(wheel).gross = none
  expect problems_of(job) == [:no_reading(wheel)]
  job.fresh.reading(wheel).gross = 1.99
  expect problems_of(job) == [:tare_too_large(wheel)]
}

test "wheels at one station say nothing about balance" {
  var job = filled_in()
  job.fresh.single_arm = 60
  expect problems_of(job) == [:same_arms]
}

test "the last weighing has to come first" {
  var job = filled_in()
  job.last.date = day("2020-01-02")
  expect problems_of(job) == [:weighings_out_of_order]
}

test "an entry counts on the day of either weighing, but not outside them" {
  (date, is_counted) =
    each(("2009-12-31", false), ("2010-01-01", true), ("2020-01-01", true), ("2020-01-02", false))
  var job = filled_in()
  id = job.equipment.add(Listing { name: "Radio", weight: 5, arm: 20, was_aboard: true })
  job.equipment.record(id, Entry { date: day(date), change: :removed })
  expect (compare(job) is not none) == is_counted
}

test "the corrections have to leave some weight, and can't stand in for empty scales" {
  var job = filled_in()
  job.equipment.add_correction(Correction {
    name: "Ballast",
    weight: 1014,
    arm: 40,
    direction: :deducted,
  })

  expect problems_of(job) == [:nothing_left] and compare(job) is none

  job.equipment.add_correction(Correction {
    name: "Oil",
    weight: 0.01,
    arm: -20,
    direction: :added,
  })

  expect compare(job)?.ledger.weighed == some(Load { weight: 0.01, moment: 679.8 })

  job.equipment.delete_correction(job.equipment.corrections[0])
  job.fresh.readings = [Reading { gross: 0 }; 3]
  expect problems_of(job) == [:nothing_on_scales]
}
