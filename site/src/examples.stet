// Two made-up aircraft to try the page on. No real registration begins with N0.
import time { Date }
import ./rules/equipment { Equipment, Listing }
import ./rules/history { Change, Entry }
import ./rules/job { Job }
import ./rules/load { Arm, Weight }
import ./rules/weighing { FreshWeighing, LastWeighing, Reading }

pub const all: List<Job> = [heavy_four_seater(), tail_heavy_taildragger()]

// It has oxygen and an extended baggage floor that nobody logged, and its ADF receiver is long
// gone.
pub fn heavy_four_seater() -> Job {
  Job {
    aircraft: "N0172X, a made-up four-seater",
    last: LastWeighing { date: day("1998-05-14"), weight: 1412, balance: :moment(54_926.8) },
    fresh: FreshWeighing {
      date: day("2026-11-03"),
      single_arm: -6.8,
      main_arm: 58.2,
      tolerance: 0.5,
      readings: [
        Reading { gross: 378, tare: 2 },
        Reading { gross: 526, tare: 3 },
        Reading { gross: 522, tare: 3 },
      ],
    },
    equipment: equip(four_seater_items, four_seater_entries),
  }
}

// Each has a name, a weight, an arm, and whether it was aboard at the last weighing.
const four_seater_items: List<(Text, Weight, Arm, Bool)> = [
  ("Original starter", 17.2, -30, true),
  ("Lightweight starter", 8.1, -30, false),
  ("Engine preheater", 2.4, -22, false),
  ("Vacuum pump", 3.1, -7.5, true),
  ("Battery", 27.5, 0, true),
  ("Original nav/com", 7.4, 12.5, true),
  ("GPS navigator", 6.2, 13, false),
  ("Loran receiver", 4.3, 14, true),
  ("ADF receiver", 6.9, 15, true),
  ("Fire extinguisher", 4.8, 43, false),
  ("Wheel fairings", 17.8, 47.1, true),
  ("Cabin soundproofing", 16, 62, false),
  ("Autopilot servos", 9.6, 68, false),
  ("Rear bench seat", 23, 79.5, true),
  ("Oxygen bottle", 14.2, 98, false),
  ("Extended baggage floor", 11.5, 123, false),
  ("Survival kit", 12.4, 112, false),
  ("121.5 MHz ELT", 3.5, 116.5, true),
  ("406 MHz ELT", 2.2, 116.5, false),
  ("Remote ADS-B unit", 2.9, 135, false),
  ("HF radio and coupler", 10.3, 152, false),
  ("Strobe power supply", 3.6, 168, false),
  ("Tail ballast", 5, 225, false),
]

const four_seater_entries: List<(Text, Change, Text, Text)> = [
  ("2003-08-19", :removed, "Loran receiver", "WO 2281"),
  ("2003-08-19", :removed, "Original nav/com", "WO 2281"),
  ("2003-08-19", :installed, "GPS navigator", "Form 337"),
  ("2007-11-02", :removed, "Wheel fairings", "Off for winter"),
  ("2008-04-12", :installed, "Wheel fairings", "Annual"),
  ("2012-06-27", :removed, "Original starter", "WO 4410"),
  ("2012-06-27", :installed, "Lightweight starter", "WO 4410"),
  ("2019-10-08", :removed, "121.5 MHz ELT", "WO 7035"),
  ("2019-10-08", :installed, "406 MHz ELT", "WO 7035"),
  ("2019-10-08", :installed, "Remote ADS-B unit", "Form 337"),
]

// It weighs what it should, but somebody moved its battery aft.
pub fn tail_heavy_taildragger() -> Job {
  Job {
    aircraft: "N018PX, a made-up taildragger",
    last: LastWeighing { date: day("2004-03-22"), weight: 1046, balance: :arm(13.4) },
    fresh: FreshWeighing {
      date: day("2026-09-17"),
      single_arm: 200,
      main_arm: 2.5,
      tolerance: 0.5,
      readings: [Reading { gross: 92, tare: 21 }, Reading { gross: 498 }, Reading { gross: 501.5 }],
    },
    equipment: equip(taildragger_items, taildragger_entries),
  }
}

const taildragger_items: List<(Text, Weight, Arm, Bool)> = [
  ("Generator", 11, -46, true),
  ("Alternator", 6.5, -46, false),
  ("Battery, on the firewall", 22, -24, true),
  ("Standard tires", 18, 2.5, true),
  ("Tundra tires", 46, 2.5, false),
  ("Rear seat", 9, 37, true),
  ("Float fittings", 4.2, 41, false),
  ("Battery, behind the baggage", 22.6, 84, false),
  ("ELT", 3.4, 102, true),
  ("Glider tow hook", 4.5, 204, false),
]

const taildragger_entries: List<(Text, Change, Text, Text)> = [
  ("2009-05-30", :removed, "Standard tires", "Form 337"),
  ("2009-05-30", :installed, "Tundra tires", "Form 337"),
  ("2015-02-11", :removed, "Generator", "WO 118"),
  ("2015-02-11", :installed, "Alternator", "WO 118"),
]

fn equip(items: [(Text, Weight, Arm, Bool)], entries: [(Text, Change, Text, Text)]) -> Equipment {
  var list = Equipment()
  for (name, weight, arm, was_aboard) in items {
    _ = list.add(Listing { name, weight, arm, was_aboard }) catch _ {
      panic("an example repeats a name")
    }
  }

  for (date, change, name, reference) in entries {
    id = list.named(name)?.id else panic("an example logs an item that it doesn't list")
    list.record(id, Entry { date: day(date), change, reference }) catch _ {
      panic("an example's logbook is impossible")
    }
  }

  list
}

fn day(text: Str) -> Date { Date.parse(text) else panic("an example has a bad date") }
