// No claim covers what a view says, so this reads the whole page and printout of many houses.
import random
import test_tabs { BrowserTab, css }
import ./helpers/visits { open_house, save_elsewhere }
import ./rules/appliance { Appliance, Status }
import ./rules/forecast { Forecast }
import ./rules/plan { Plan, Supply }
import ./rules/power
import ./rules/samples { fridge, heater, kettle, lamp, one_day, pump }
import ./rules/top_up { TopUp }
import ./words

with test_tabs

test "the page and the printout suggest just what's safe and to be had, in any house" {
  set_time_limit(120s)
  (seed, has_top_up) = each((1, false), (2, false), (3, false), (4, true))
  var rng = random.new(seed)
  tab = open_house(one_day(1000), [])
  for _ in 0..20 {
    var supply = one_day([1000, 1000, 100_000][rng.below(3)])
    supply.equipment.charge_percent = [0, 99, 100, 100][rng.below(4)]
    supply.equipment.reserve_percent = [0, 0, 1, 100][rng.below(4)]
    supply.starts = power.MotorStarts.all[rng.below(2)]
    if has_top_up {
      supply.top_up = TopUp {
        amount: 100 + rng.below(1500),
        hour: [18, rng.below(24)][rng.below(2)],
      }
    }

    appliances = [fridge, pump, kettle, heater, lamp].map(it => Appliance {
      ..it,
      status: [Status.essential, :essential, :on, :on, :off][rng.below(5)],
    })

    save_elsewhere(tab, Plan { supply, appliances })
    essentials = appliances.filter(it => it.status == :essential)
    for_power = due_for_power(supply, essentials)
    outcome = due_for_energy(supply, essentials) + for_power
    at_once = due_for_unstarred(supply, appliances) + for_power
    expect_just(tab, ".overloads", at_once)
    expect_just(tab, "#switch-off", outcome)
    expect_just(tab, "body", outcome + at_once)
    tab.set_printing(true)
    expect_just(tab, "body", outcome)
    tab.set_printing(false)
  }
}

fn due_for_energy(supply: Supply, essentials: [Appliance]) -> List<Text> {
  short = Forecast(supply, essentials).shortfall()
  if short == 0 { return [] }
  var charged = copy supply, unreserved = copy supply, doubled = copy supply
  charged.equipment.charge_percent = 100
  unreserved.equipment.reserve_percent = 0
  doubled.equipment.capacity *= 2
  runs_out = Forecast(supply, essentials).runs_out_after() else panic("it goes short")
  var needs = List<Text>()
  for (trial, remedy) in [
    (charged, "more charge at the start"),
    (unreserved, "a lower reserve"),
    (doubled, "a larger battery"),
  ] {
    if Forecast(trial, essentials).runs_out_after() is some(minutes) and minutes <= runs_out {
      continue
    }

    needs.push(remedy)
  }

  helpful = if needs.is_empty() { "" } else { "{needs.join(", ")} or " }
  [
    "Over the whole outage, the house is still {short.with_commas()} Wh short.",
    "To last longer, it needs {helpful}another source of power.",
  ]
}

fn due_for_power(supply: Supply, essentials: [Appliance]) -> List<Text> {
  hours = power.overloaded_hours(essentials, supply.equipment.inverter, supply.starts)
  if hours.hour_count() == 0 { return [] }
  [
    "The essentials alone could overload the inverter: {words.hours(hours)}.",
    "They need a larger inverter, or another source of power for some of them.",
  ]
}

fn due_for_unstarred(supply: Supply, appliances: [Appliance]) -> List<Text> {
  overloads = power.overloads(appliances, supply.equipment.inverter, supply.starts)
  var names = appliances
    .filter(it => it.status == :on and overloads.any(overload => overload.appliances.has(it)))
    .map(it => it.name)
  last = names.pop() else return []
  choices = if names.is_empty() { last } else { "{names.join(", ")} or {last}" }
  ["Move something that isn’t essential to another hour, or switch it off: {choices}."]
}

// Advice to cut something back or to find more power can hardly do without one of these.
const advising_words: List<Text> = [
  "essential", "starred", "switch", "turn", "move", "moving", "shorten", "fewer", "less",
  "separate", "another", "longer", "more", "lower", "larger", "only",
]

// These use such a word, but suggest nothing beyond the list.
const harmless_phrases: List<Text> = [
  "star the essentials",
  "Never an essential",
  "(essential)",
  "What to switch off",
  "thing to switch off",
  "things to switch off",
  "After switching off",
  "Switch these off",
  "Switch off",
  "Nothing more has to go",
  "Run what isn’t essential in these hours only.",
  "Skip one if the battery’s gauge is lower as it begins.",
  "Check the battery’s gauge as each begins, and skip it if the gauge is lower than its figure.",
]

// This part of the page has each sentence that's due, and no other advice.
fn expect_just(tab: BrowserTab, selector: Str, due: [Text]) {
  var text = tab.texts(css(selector)).join(" ")
  expect due.filter(sentence => not text.contains(sentence)) == []
  for phrase in due + harmless_phrases { text = text.replace(phrase, " ") }

  expect advising_words.filter(word => text.lower_ascii().contains(word)) == []
}
