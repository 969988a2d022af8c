// The controls for when the outage comes, and for the sky on each of its days.
import icons { Icon }
import widgets/menus
import ./pictures
import ../words
import ../rules/outage { Season, Sky, Weekday, max_days }
import ../state/edits
import ../state/home

pub view OutageFields() {
  <div class="outage">
    <label>
      "The grid goes down on"
      <select value={home.outage.weekday} on.change={edits.set_weekday(value)}>
        for weekday in Weekday.all { <option value={weekday.name}>{weekday.label}</option> }
      </select>
    </label>
    <label>
      "at"
      <select aria-label="Starting at" value={home.outage.start} on.change={edits.set_start(value)}>
        for hour in 0..24 { <option value={hour}>{words.clock(hour)}</option> }
      </select>
    </label>
    <label>
      "for"
      <select aria-label="Lasting for" value={home.outage.days} on.change={edits.set_days(value)}>
        for days in 1..=max_days {
          <option value={days}>{days.with_noun("day", "days")}</option>
        }
      </select>
    </label>
    <label>
      "in"
      <select
        aria-label="In the season"
        value={home.outage.season}
        on.change={edits.set_season(value)}
      >
        for season in Season.all { <option value={season.name}>{season.label}</option> }
      </select>
    </label>
  </div>
}

// Each date is about as wide as its hours, so that it stands over its part of the chart.
pub view Skies() {
  <div class="skies" role="group" aria-label="Weather">
    for date in 0..home.outage.date_count() {
      <div class="date" style.flex-grow={home.outage.hours_on(date)}><SkyPicker date={date}/></div>
    }
  </div>
}

view SkyPicker(date: Int) {
  live weekday = home.outage.weekday_of(date)
  live day = words.day(home.outage, date)
  live chosen = home.outage.skies[date]

  <menus.Select class="sky" aria-label="Weather on {@day}: {@chosen.label}">
    view label() {
      <Icon name={pictures.of_sky(@chosen)} class.bright={@chosen.percent > 50}/>
      <span><b>{@weekday.short}</b> <small>{@chosen.label}</small></span>
    }
    for sky in Sky.all {
      <menus.Option selected={sky == @chosen} on.click={edits.set_sky(date, sky)}>
        <Icon name={pictures.of_sky(sky)}/>
        "{sky.label} ({sky.percent}% sun)"
      </menus.Option>
    }
  </menus.Select>
}
