import ./weighing { Reading }

pub fn day(text: Str) -> Date { Date.parse(text) else panic("that's not a date") }

pub fn filled_in() -> Job {
  Job {
    last: LastWeighing { date: day("2010-01-01"), weight: 1000, balance: :arm(40) },
    fresh: FreshWeighing {
      date: day("2020-01-01"),
      single_arm: -10,
      main_arm: 60,
      tolerance: 1,
      readings: [
        Reading { gross: 282, tare: 2 },
        Reading { gross: 371, tare: 1 },
        Reading { gross: 364 },
      ],
    },
    equipment: Equipment(),
  }
}

test "a job reads back as it was saved, and other JSON isn't a job" {
  expect json.try_decode<Job>(json.encode(filled_in())) == filled_in()
  expect json.try_decode<Job>(`{"name":"something else"}`) is none
}
