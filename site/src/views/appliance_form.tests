import test_tabs { css, open_tab }
import ../helpers/visits { open_house, saved_plan }
import ../rules/example { example_plan }
import ../rules/samples { fridge, one_day, pump }

with test_tabs

test "an appliance's figures and hours can be corrected" {
  tab = open_house(one_day(9000), [pump])
  tab.click("Edit Pump")
  tab.type("Name", " Deep well ")
  tab.type(css("[name=watts]"), "1200")
  tab.type(css("[name=starting_watts]"), "")
  tab.type(css("[name=minutes]"), "10")
  tab.click(css(".hour-choices label", text: "12 PM"))
  tab.click("Save")
  expect tab.texts(css(".identity b, .identity small, .daily"))
    == ["Deep well", "1,200 W · 10 min/h", "600 Wh a day"]
}

test "a mistake is pointed out, and a form that's abandoned changes nothing" {
  (field, typed, message) = each(
    ("name", " ", "Give it a name."),
    ("watts", "-5", "Enter from 1 to 1,000,000 watts."),
    ("starting_watts", "999", "This can’t be less than the running watts."),
    ("minutes", "61", "Enter from 1 to 60 minutes."),
  )
  tab = open_house(one_day(9000), [pump])
  tab.click("Edit Pump")
  tab.type(css("[name={field}]"), typed)
  tab.click("Save")
  expect tab.texts(css(".field-error")) == [message]
  tab.click("Cancel")
  expect tab.is_disabled("Undo")
}

test "Undo puts a removed appliance back at its rank" {
  tab = open_house(one_day(9000), [pump, fridge])
  tab.click("Edit Pump")
  tab.click("Remove")
  expect tab.texts(css(".identity b")) == ["Fridge"]
  tab.click("Undo")
  expect tab.texts(css(".identity b")) == ["Pump", "Fridge"]
}

test "a name that's taken gets a number, and the appliance that had it keeps it" {
  tab = open_tab("/")
  tab.click("Edit Television")
  tab.type("Name", "Lights")
  tab.click("Save")
  var renamed = example_plan()
  renamed.appliances[9].name = "Lights 2"
  expect saved_plan(tab) == renamed
}
