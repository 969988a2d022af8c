// The icon for each sky.
import icons { Drawing }
import ../rules/outage { Sky }

pub table of_sky(sky: Sky) -> Drawing {
  :sunny         => icons.sun
  :partly_cloudy => icons.cloud_sun
  :overcast      => icons.cloudy
  :stormy        => icons.cloud_lightning
  :snowed_over   => icons.snowflake
}
