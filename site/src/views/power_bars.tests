import test_tabs { css, open_tab }
import ../rules/samples { fridge, kettle, one_day, pump }
import ../visits { open_house }

test "the bars and the limits are drawn to one scale" with test_tabs {
  var supply = one_day(100_000)
  supply.equipment.inverter.surge_limit = 5000
  tab = open_house(supply, [fridge, pump, kettle])
  expect tab.name_of(css(".hour.overloaded")) == "7 AM: 2,650 W running, 4,650 W starting"
  expect tab.attribute(css(".overloaded .running"), "style") == "height: 53%;"
  expect tab.attribute(css(".overloaded .starting"), "style") == "height: 93%;"
  expect tab.attribute(css(".running-limit"), "style") == "bottom: 40%;"
  expect tab.attribute(css(".surge-limit"), "style") == "bottom: 100%;"
  expect tab.texts(css(".limit span")) == ["Surge limit 5,000 W", "Running limit 2,000 W"]
}

test "on a phone, the example's 7 AM bar is clear of both labels" with test_tabs {
  tab = open_tab("/")
  tab.resize(390, 800)
  bar = tab.bounding_box(css(`.hour[aria-label^="7 AM"] .starting`))
  for label in ["Surge limit 8,500 W", "Running limit 7,000 W"] {
    expect not tab.bounding_box(css("span", text: label)).overlaps(bar)
  }
}
