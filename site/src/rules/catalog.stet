// Typical figures to start from. They're round numbers, and a real appliance's label beats them.
import ./appliance { Appliance, Minutes }
import ./equipment { Watts }
import ./schedule { Schedule, all_day, between, during }

pub table Group | label: Str {
  kitchen       | "Kitchen"
  water         | "Water"
  climate       | "Heating and cooling"
  health        | "Health"
  devices       | "Lights and devices"
  household     | "Around the house"
}

pub table Kind | label: Str                | group: Group | watts: Watts | starting: Watts? | minutes: Minutes {
  refrigerator | "Refrigerator"            | :kitchen     | 150          | 1200             | 24
  freezer      | "Chest freezer"           | :kitchen     | 100          | 800              | 24
  microwave    | "Microwave"               | :kitchen     | 1500         | none             | 6
  coffee_maker | "Coffee maker"            | :kitchen     | 1000         | none             | 12
  kettle       | "Electric kettle"         | :kitchen     | 1500         | none             | 4
  cooktop      | "Induction cooktop"       | :kitchen     | 1800         | none             | 30
  oven         | "Electric oven"           | :kitchen     | 3500         | none             | 36
  dishwasher   | "Dishwasher"              | :kitchen     | 1200         | 1500             | 60
  sump_pump    | "Sump pump"               | :water       | 800          | 2400             | 3
  well_pump    | "Well pump"               | :water       | 1000         | 4000             | 12
  water_heater | "Water heater"            | :water       | 4500         | none             | 40
  furnace      | "Gas furnace fan"         | :climate     | 400          | 1400             | 15
  space_heater | "Space heater"            | :climate     | 1500         | none             | 40
  blanket      | "Electric blanket"        | :climate     | 100          | none             | 30
  heat_pump    | "Mini-split heat pump"    | :climate     | 900          | 1200             | 40
  window_air   | "Window air conditioner"  | :climate     | 900          | 2700             | 40
  central_air  | "Central air conditioner" | :climate     | 3500         | 15_000           | 30
  fan          | "Fan"                     | :climate     | 60           | 120              | 60
  cpap         | "CPAP machine"            | :health      | 60           | none             | 60
  oxygen       | "Oxygen concentrator"     | :health      | 350          | 1000             | 60
  lights       | "Lights"                  | :devices     | 60           | none             | 60
  router       | "Wi-Fi router"            | :devices     | 15           | none             | 60
  phones       | "Phone chargers"          | :devices     | 20           | none             | 60
  laptop       | "Laptop"                  | :devices     | 60           | none             | 60
  television   | "Television"              | :devices     | 100          | none             | 60
  washer       | "Washing machine"         | :household   | 500          | 1800             | 45
  dryer        | "Clothes dryer"           | :household   | 5000         | 6500             | 45
  garage_door  | "Garage door"             | :household   | 600          | 1500             | 1
  car          | "Car charger"             | :household   | 1440         | none             | 60
  other        | "Something else"          | :household   | 100          | none             | 60
}

table usual_hours(kind: Kind) -> Schedule {
  :refrigerator or :freezer or :sump_pump      => all_day
  :furnace or :heat_pump or :oxygen or :router => all_day
  :microwave                                   => during([12, 18])
  :coffee_maker or :kettle                     => during([7])
  :cooktop or :oven                            => during([18])
  :dishwasher or :dryer                        => during([13])
  :washer                                      => during([11])
  :well_pump or :water_heater                  => during([7, 12, 18])
  :garage_door                                 => during([8, 17])
  :space_heater or :television or :other       => between(19, 22)
  :blanket or :cpap or :car                    => between(22, 6)
  :window_air or :central_air or :fan          => between(12, 20)
  :lights                                      => between(17, 23)
  :phones                                      => between(20, 23)
  :laptop                                      => between(9, 15)
}

// It gets an id when it's added to a plan.
pub fn Kind.typical(self) -> Appliance {
  Appliance {
    id: 0,
    kind: self,
    name: @label,
    watts: @watts,
    starting_watts: @starting,
    minutes: @minutes,
    schedule: usual_hours(self),
    // A new appliance is ranked last, and a breathing machine mustn't be the first thing to go.
    status: if @group == :health { :essential } else { :on },
  }
}
