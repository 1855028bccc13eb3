import test_tabs { css }
import ../helpers { open_game }
import ../rules/positions { at_basket }

with test_tabs

test "the ninth basket brings the scorecard, and one more trade starts the next round" {
  tab = open_game(at_basket(9))
  expect tab.texts(css(".standing")) == ["−8"]
  tab.click("Add up the round")
  expect tab.texts(css("td b")) == ["2", "2", "2", "3", "3", "3", "2", "2", "4"]
  expect tab.count(css("td b.under")) == 8
  expect tab.texts(css(".scorecard dd")) == ["23", "−8", "23"]

  tab.click("Open the lost box")
  tab.click("Choose Cherry Fish")
  tab.click(css(".taken .pocket:first-child input"))
  tab.click(css("dialog .primary"))
  expect tab.is_visible("Round 2") and tab.texts(css(".standing")) == ["even"]

  // This disc was thrown twice on the second hole, traded away, and thrown four times on the ninth.
  tab.click("Blush Bolt")
  expect tab.count(css(".sketch")) == 6
}
