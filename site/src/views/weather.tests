import test_tabs { css }
import ../helpers/visits { headline, open_house }
import ../rules/samples { fridge, one_day }

with test_tabs

test "an overcast day doesn't refill the battery for a second night" {
  tab = open_house(one_day(1000, panels: 1000), [fridge])
  tab.type("Lasting for", "2 days")
  expect headline(tab) == "The power lasts the whole outage"

  // At 7 AM there are 250 Wh to use. The day makes 748 and takes 500, which leaves 498 at 5 PM.
  tab.click("Weather on Saturday: Sunny")
  tab.click("Overcast (25% sun)")
  for sky in ["Friday: Sunny", "Saturday: Overcast", "Sunday: Sunny"] {
    expect tab.is_visible("Weather on {sky}")
  }

  expect headline(tab) == "The power runs out Sunday at 2:57 AM"
}

test "the day, the hour and the season all move the answer" {
  tab = open_house(one_day(700, panels: 1000), [fridge])
  expect headline(tab) == "The power runs out Saturday at 6:36 AM"
  tab.type("The grid goes down on", "Sunday")
  tab.type("Starting at", "5 PM")
  expect headline(tab) == "The power runs out Monday at 5:36 AM"
  tab.type("In the season", "summer")
  expect headline(tab) == "The power lasts the whole outage"
}

test "the longest outage has a sky for each of its eight dates" {
  tab = open_house(one_day(1000), [])
  tab.type("Lasting for", "7 days")
  expect tab.texts(css(".skies b")) == ["Fri", "Sat", "Sun", "Mon", "Tue", "Wed", "Thu", "Fri"]
}
