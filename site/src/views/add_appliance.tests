import test_tabs { css }
import ../helpers/visits { open_house }
import ../rules/samples { one_day }

with test_tabs

test "picking the same thing twice adds two that can be told apart" {
  tab = open_house(one_day(9000), [])
  expect tab.has_text(css(".appliances .empty"), "Nothing is plugged in yet.")
  tab.click("Add appliances")
  tab.type("Search", "freez")
  expect tab.texts(css(".kind")) == ["Chest freezer", "Something else"]
  tab.press("enter")
  tab.click(css(".kind", text: "Chest freezer"))
  expect tab.is_visible("2 in your list")
  tab.click("Done")
  expect tab.texts(css(".identity b")) == ["Chest freezer", "Chest freezer 2"]
}

test "something that isn't in the catalog is added only when it's saved" {
  tab = open_house(one_day(9000), [])
  for button in ["Cancel", "Save"] {
    tab.click("Add appliances")
    tab.type("Search", "Aquarium")
    tab.press("enter")
    tab.type(css("[name=watts]"), "40")
    tab.click(button)
  }

  expect tab.texts(css(".identity b")) == ["Aquarium"]
  expect tab.texts(css(".daily")) == ["120 Wh a day"]
}

test "medical equipment is essential from the start, though it's ranked last" {
  tab = open_house(one_day(1000), [])
  tab.click("Add appliances")
  tab.click(css(".kind", text: "Oxygen concentrator"))
  tab.click("Done")
  expect tab.attribute("Oxygen concentrator is essential", "aria-pressed") == "true"
  expect tab.count(css(".steps li")) == 0
}
