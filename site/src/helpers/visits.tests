// Helpers for the page's tests, which open it on a plan, use its controls and read it back.
import json
import test_tabs { BrowserTab, css, open_blank_tab }
import ../rules/appliance { Appliance }
import ../rules/plan { Plan, Supply }

pub type Device = desktop | touch_screen | phone

pub fn open_plan(plan: Plan, device: Device = :desktop) -> BrowserTab {
  tab = open_blank_tab()
  if device != :desktop { tab.add_touch_screen() }
  if device == :phone { tab.resize(390, 800) }
  save_elsewhere(tab, plan)
  tab.visit("/")
  tab
}

// This is for a test that has no use for the plan as a whole.
pub fn open_house(
  supply: Supply,
  appliances: List<Appliance>,
  device: Device = :desktop,
) -> BrowserTab {
  open_plan(Plan { supply, appliances }, device: device)
}

// Saves a plan as another tab would, which is also much quicker than a new visit. A tab that's
// frozen in the background doesn't hear of it.
pub fn save_elsewhere(tab: BrowserTab, plan: Plan, is_heard: Bool = true) {
  tab.store(:local, "plan", json.encode(plan), is_heard: is_heard)
}

// Chooses this item from the menu, and agrees to it.
pub fn start_over(tab: BrowserTab, item: Str) {
  tab.click("Start over")
  tab.click(item)
  tab.click(if item == "Remove every appliance" { "Remove them all" } else { "Replace my plan" })
}

// Adds the daily top-up, or changes it.
pub fn enter_top_up(tab: BrowserTab, kilowatt_hours: Str, hour: Str) {
  tab.click(css(".top-up button"))
  tab.type(css("[name=amount]"), kilowatt_hours)
  tab.type(css("[name=hour]"), hour)
  tab.click("Save")
}

pub fn saved_plan(tab: BrowserTab) -> Plan {
  json.try_decode<Plan>(tab.stored(:local, "plan") else "") else panic("no plan is saved")
}

pub fn headline(tab: BrowserTab) -> Text { tab.texts(css(".verdict h2")).join("") }

// The texts of these elements on the page. The printout has to have just the same ones.
pub fn shown_and_printed(tab: BrowserTab, part: Str, elements: Str) -> List<Text> {
  shown = tab.texts(css("{part} {elements}"))
  tab.set_printing(true)
  expect tab.texts(css(".printout {elements}")) == shown
  tab.set_printing(false)
  shown
}

// What's said to be still wrong once the list is followed, a paragraph at a time.
pub fn outcome(tab: BrowserTab) -> List<Text> { shown_and_printed(tab, "#switch-off", ".outcome") }

pub const sliders: List<Text> = ["Charge at the start", "Kept in reserve", "Margin for extra hours"]

pub fn top_up_line(tab: BrowserTab) -> Text { tab.texts(css(".system .top-up p")).join("") }
