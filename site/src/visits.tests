// Opens the page on a plan of a test's choosing.
import json
import test_tabs { BrowserTab, css, open_blank_tab }
import ./rules/appliance { Appliance }
import ./rules/plan { Plan, Supply }

pub fn open_house(supply: Supply, appliances: List<Appliance>) -> BrowserTab {
  tab = open_blank_tab()
  tab.store(:local, "plan", json.encode(Plan { supply, appliances }))
  tab.visit("/")
  tab
}

pub fn headline(tab: BrowserTab) -> Text { tab.texts(css(".verdict h2")).join("") }
