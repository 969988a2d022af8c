// Opens the page on a plan of a test's choosing.
import json
import test_tabs { BrowserTab, css, open_blank_tab }
import ./rules/appliance { Appliance }
import ./rules/plan { Plan, Supply }

pub fn open_house(
  supply: Supply,
  appliances: List<Appliance>,
  has_touch_screen: Bool = false,
) -> BrowserTab {
  tab = open_blank_tab()
  if has_touch_screen { tab.add_touch_screen() }
  set_house(tab, supply, appliances)
  tab.visit("/")
  tab
}

// An open page hears this as a change from another tab, which is much quicker than a new visit.
pub fn set_house(tab: BrowserTab, supply: Supply, appliances: List<Appliance>) {
  tab.store(:local, "plan", json.encode(Plan { supply, appliances }))
}

pub fn headline(tab: BrowserTab) -> Text { tab.texts(css(".verdict h2")).join("") }
