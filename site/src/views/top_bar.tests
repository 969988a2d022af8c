import test_tabs { BrowserTab, css, open_tab }
import ../helpers/visits { saved_plan, start_over }

with test_tabs

fn choose(tab: BrowserTab, item: Str) {
  tab.click("Start over")
  tab.click(item)
}

test "starting over says what will be lost, and Cancel has the focus" {
  (item, loss) = each(
    (
      "Remove every appliance",
      "You’ll lose your whole list, with each appliance’s watts, hours, star and rank.",
    ),
    (
      "Go back to the example house",
      "You’ll lose your system, your outage and its weather, and your whole list of appliances. The margin for extra hours is reset too.",
    ),
  )

  // It asks even of the untouched example.
  tab = open_tab("/")
  choose(tab, item)
  expect tab.has_text(css("dialog"), "{item}?") and tab.has_text(css("dialog"), loss)
  expect tab.is_focused("Cancel")
  tab.press("enter")
  expect not tab.is_visible(css("dialog")) and tab.is_focused("Start over")
  expect tab.count(css(".identity")) == 11 and tab.is_disabled("Undo")
}

test "declining changes nothing, and one Undo takes back agreeing" {
  tab = open_tab("/")
  tab.type("Charge at the start", "60")
  without_laptop = saved_plan(tab)
  tab.click("Add appliances")
  tab.click(css(".kind", text: "Laptop"))
  tab.click("Done")
  hers = saved_plan(tab)

  choose(tab, "Go back to the example house")
  tab.press("escape")
  choose(tab, "Remove every appliance")
  tab.click("Cancel")
  expect saved_plan(tab) == hers
  expect (tab.value("Charge at the start"), tab.count(css(".identity"))) == ("60", 12)
  tab.click("Undo")
  expect saved_plan(tab) == without_laptop
  tab.click("Redo")

  start_over(tab, "Remove every appliance")
  expect (tab.value("Charge at the start"), tab.count(css(".identity"))) == ("60", 0)
  tab.click("Undo")
  expect saved_plan(tab) == hers and tab.count(css(".identity")) == 12
}
