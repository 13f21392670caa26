import test_tabs { css, open_tab }

with test_tabs

test "a spell of typing is undone in one step, apart from what came before and after it" {
  tab = open_tab("/")
  tab.click("Confirm ADF receiver")
  tab.click("Worksheet")
  tab.type("Prepared by", "R. Okafor")
  tab.type("Remarks", "Repainted in 2015.")
  tab.click("Undo")
  expect (tab.value("Prepared by"), tab.value("Remarks")) == ("R. Okafor", "")
  tab.click("Undo")
  expect tab.value("Prepared by") == "" and tab.has_text(css(".paper"), "Removed: ADF receiver")
}
