// The icon for each sky, and for each kind of appliance.
import icons { Drawing }
import ../rules/catalog { Kind }
import ../rules/outage { Sky }

pub table of_sky(sky: Sky) -> Drawing {
  :sunny         => icons.sun
  :partly_cloudy => icons.cloud_sun
  :overcast      => icons.cloudy
  :stormy        => icons.cloud_lightning
  :snowed_over   => icons.snowflake
}

pub table of_kind(kind: Kind) -> Drawing {
  :refrigerator                             => icons.refrigerator
  :freezer                                  => icons.snowflake
  :microwave                                => icons.microwave
  :coffee_maker or :kettle                  => icons.coffee
  :cooktop or :oven                         => icons.cooking_pot
  :dishwasher                               => icons.utensils
  :sump_pump                                => icons.waves_arrow_up
  :well_pump                                => icons.droplets
  :water_heater                             => icons.shower_head
  :furnace                                  => icons.flame
  :space_heater                             => icons.heater
  :blanket                                  => icons.bed
  :heat_pump or :window_air or :central_air => icons.air_vent
  :fan                                      => icons.fan
  :cpap or :oxygen                          => icons.heart_pulse
  :lights                                   => icons.lightbulb
  :router                                   => icons.wifi
  :phones                                   => icons.smartphone
  :laptop                                   => icons.laptop
  :television                               => icons.tv
  :washer or :dryer                         => icons.washing_machine
  :garage_door                              => icons.warehouse
  :car                                      => icons.car
  :other                                    => icons.plug
}
