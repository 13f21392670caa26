// What the page tests have in common.
import test_tabs { BrowserTab, css, open_tab }

pub fn enter(tab: BrowserTab, field: Str, text: Str) {
  tab.type(field, text)
  tab.press("enter")
}

pub fn open_blank_job() -> BrowserTab { open_tab("/") }

// The scales show 1,014 lb and 41,730 lb·in, which is the last weighing plus 14 lb at 95 in.
pub fn open_weighed_job() -> BrowserTab {
  tab = open_blank_job()
  for (field, text) in [
    ("Last weighed on", "2010-01-01"),
    ("Empty weight", "1000"),
    ("Center of gravity", "40.4"),
    ("Weighed on", "2020-01-01"),
    ("Nose or tail wheel arm", "-10"),
    ("Main wheel arm", "60"),
    ("Tolerance per scale, ±", "1"),
    ("Nose reading", "275"),
    ("Nose tare", "2"),
    ("Left main reading", "372"),
    ("Right main reading", "369"),
  ] {
    enter(tab, field, text)
  }

  tab
}

// The weight and the moment that the summary leaves unexplained.
pub fn unexplained(tab: BrowserTab) -> List<Text> { tab.texts(css(".totals > :last-child dd")) }
