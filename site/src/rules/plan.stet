// Everything that the homeowner has entered.
import ./appliance { Appliance }
import ./equipment { Equipment }
import ./outage { Outage }
import ./power { MotorStarts }

// What the appliances have to get by on.
pub data Supply { equipment: Equipment, outage: Outage, starts: MotorStarts = :one_at_a_time }

// The most important appliance comes first.
pub data Plan { supply: Supply, appliances: List<Appliance> }
