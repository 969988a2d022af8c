import test_tabs { css, open_tab }
import ../helpers/visits { headline, open_house, outcome }
import ../rules/samples { fridge, one_day }

with test_tabs

test "an overcast day doesn't refill the battery for a second night" {
  tab = open_house(one_day(1000, panels: 1000), [fridge])
  tab.type("Lasting for", "2 days")
  expect headline(tab) == "The power lasts the whole outage"

  // At 7 AM there are 250 Wh to use. The day makes 748 and takes 500, which leaves 498 at 5 PM.
  tab.click("Weather on Saturday: Sunny")
  tab.click("Overcast (25% sun)")
  for sky in ["Friday: Sunny", "Saturday: Overcast", "Sunday: Sunny"] {
    expect tab.is_visible("Weather on {sky}")
  }

  expect headline(tab) == "The power runs out Sunday at 2:57 AM"
}

test "the day, the hour and the season all move the answer" {
  tab = open_house(one_day(700, panels: 1000), [fridge])
  expect headline(tab) == "The power runs out Saturday at 6:36 AM"
  tab.type("The grid goes down on", "Sunday")
  tab.type("Starting at", "5 PM")
  expect headline(tab) == "The power runs out Monday at 5:36 AM"
  tab.type("In the season", "summer")
  expect headline(tab) == "The power lasts the whole outage"
}

test "the longest outage has a sky for each of its eight dates" {
  tab = open_house(one_day(1000), [])
  tab.type("Lasting for", "7 days")
  expect tab.texts(css(".skies b")) == ["Fri", "Sat", "Sun", "Mon", "Tue", "Wed", "Thu", "Fri"]
}

test "in winter the example runs out sooner, and the television has to go too" {
  tab = open_tab("/")
  expect headline(tab) == "The power runs out Saturday at 9:55 PM"
  expect tab.texts(css(".steps b")) == ["Space heater", "Induction cooktop"]
  tab.type("In the season", "winter")
  expect headline(tab) == "The power runs out Saturday at 8:12 PM"
  expect not tab.has_text(css("body"), "comes back")
  expect tab.texts(css(".steps b")) == ["Space heater", "Television", "Induction cooktop"]
  expect outcome(tab)
    == ["With these off, the power lasts until the grid is back on Monday at 4 PM."]
  expect tab.is_visible("No extra hours fit.")
}

test "a sky goes by its place in the outage, and a longer outage takes the example's" {
  tab = open_tab("/")
  tab.type("The grid goes down on", "Sunday")
  expect tab.is_visible("Weather on Sunday: Stormy")
  expect headline(tab) == "The power runs out Monday at 9:55 PM"
  tab.type("Lasting for", "7 days")
  pickers = List.filled_by(8, date => tab.name_of(css(".date:nth-child({date + 1}) .sky")))
  expect pickers.map(name => name.cut_text(": ").1 else name)
    == ["Stormy", "Overcast", "Overcast", "Sunny", "Sunny", "Partly cloudy", "Sunny", "Sunny"]
}
