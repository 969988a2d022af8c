import test_tabs { css, open_tab }
import ./helpers/visits { open_house }
import ./rules/samples { one_day, pump }

with test_tabs

test "a first visit shows an example house with something to mend" {
  tab = open_tab("/")
  expect tab.texts(css(".verdict h2")) == ["The power runs out Saturday at 9:55 PM"]
  expect tab.has_text(css(".introduction"), "example house")
  tab.click("Switch these off")
  expect tab.texts(css(".introduction, .verdict h2"))
    == ["Your plan for the outage", "The power lasts the whole outage"]
}

test "the page fits a phone, even with a week's weather and a long name" {
  tab = open_tab("/")
  tab.resize(360, 740)
  tab.type("Lasting for", "7 days")
  tab.click("Edit Space heater")
  tab.type("Name", "W".repeat(60))
  tab.click("Save")
  expect not tab.overflows_horizontally(css("html"))
}

test "the power bars line up with each appliance's hours" {
  tab = open_tab("/")
  for width in [390, 1366] {
    tab.resize(width, 800)
    (bars, hours) = (tab.bounding_box(css(".power-bars")), tab.bounding_box(css("#hours-1")))
    expect (bars.x - hours.x).abs() < 1.0 and (bars.width - hours.width).abs() < 1.0
  }
}

test "random use never breaks the page" {
  set_time_limit(120s)
  open_tab("/").run_random_steps(120)
}

test "in every form, each message is beneath its field, and no field leaves its column" {
  set_time_limit(120s)
  tab = open_house(one_day(9000), [pump])
  tab.resize(each(390, 1280), 900)
  tab.set_reduced_motion(true)
  tab.click(each("Change your system", "Edit Pump", "Add daily top-up"))
  labels = css("dialog label:has(input[name])")
  columns = tab.bounding_boxes(labels).map(it => (it.x, it.width))

  // The mistakes pile up, until every field has one.
  for earlier_mistakes, label in tab.texts(labels) {
    tab.type(label, if label == "Name" { " " } else { "-1" })
    tab.click("Save")
    (fields, messages) = (tab.bounding_boxes(labels), tab.bounding_boxes(css(".field-error")))
    expect fields.map(it => (it.x, it.width)) == columns
    expect messages.size == earlier_mistakes + 1
    for position, message in messages {
      field = fields[position]
      expect message.x == field.x and message.width <= field.width
      expect 0.0 <= message.y - (field.y + field.height) < 10.0
      expect not fields.any(it => it.overlaps(message))
    }
  }
}
