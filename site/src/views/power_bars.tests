import test_tabs { css, open_tab }
import ../helpers/visits { open_house }
import ../rules/appliance { Appliance }
import ../rules/samples { fridge, kettle, one_day, pump }

test "the bars and the limits are drawn to one scale" with test_tabs {
  var supply = one_day(100_000)
  supply.equipment.inverter.surge_limit = 5000
  tab = open_house(supply, [fridge, pump, kettle])
  expect tab.name_of(css(".hour.overloaded")) == "7 AM: 2,650 W running, 4,650 W starting"
  expect tab.attribute(css(".overloaded .running"), "style") == "height: 53%;"
  expect tab.attribute(css(".overloaded .starting"), "style") == "height: 93%;"
  expect tab.attribute(css(".running-limit"), "style") == "bottom: 40%;"
  expect tab.attribute(css(".surge-limit"), "style") == "bottom: 100%;"
  expect tab.texts(css(".limit-labels span")) == ["Surge limit 5,000 W", "Running limit 2,000 W"]
}

test "on a phone, the example's 7 AM bar is clear of both labels" with test_tabs {
  tab = open_tab("/")
  tab.resize(390, 800)
  bar = tab.bounding_box(css(`.hour[aria-label^="7 AM"] .starting`))
  for label in ["Surge limit 8,500 W", "Running limit 7,000 W"] {
    expect not tab.bounding_box(css("span", text: label)).overlaps(bar)
  }
}

test "at any width and any limits, each label is whole and covers nothing" with test_tabs {
  set_time_limit(120s)

  // Every hour's bar is 3,000 W high, and the limits are below, around, on and above that.
  (running, surge) = each((100, 100), (2000, 3500), (3000, 3000), (1_000_000, 1_000_000))
  var supply = one_day(9000)
  supply.equipment.inverter.running_limit = running
  supply.equipment.inverter.surge_limit = surge
  tab = open_house(supply, [Appliance { ..fridge, starting_watts: 3000 }])

  // These are two phones, and both sides of each width at which the list's layout changes.
  for width in [320, 390, 736, 737, 992, 993, 1215, 1216] {
    tab.resize(width, 800)
    panel = tab.bounding_box(css(".appliances"))
    others = tab.bounding_boxes(
      css(".hour > div, .hour-scale, .power-key, .ranking, .appliances > header")
    )
    labels = tab.bounding_boxes(css(".appliances span", showing: " limit "))
    expect labels.size == 2 and not labels[0].overlaps(labels[1])
    for label in labels {
      expect not others.any(it => it.overlaps(label))
      expect panel.x <= label.x and label.x + label.width <= panel.x + panel.width
    }
  }
}
