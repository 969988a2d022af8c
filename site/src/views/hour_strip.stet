// A day's 24 hours in a row, to switch on and off by a click, a drag or the keys.
import widgets/list_keys
import ../words
import ../rules/schedule { Hour, Schedule }
import ../state/touches

// A drag that's under way. It's only a preview until the pointer lifts, so a finger that turns out
// to be scrolling or zooming changes nothing.
data Stroke { from: Hour, to: Hour, is_on: Bool }

fn Stroke.over(self, schedule: Schedule) -> Schedule {
  (first, last) = (min(@from, @to), max(@from, @to))
  Schedule.of(hour => if first <= hour <= last { @is_on } else { schedule.has(hour) })
}

fn hour_under(event: PointerEvent) -> Hour {
  (event.x * 24.0 / event.width).floor().to_int_clamped(0, 23)
}

pub view HourStrip(
  id: HtmlName,
  label: Str,
  schedule: Schedule,
  can_paint: Bool,
  flagged: Schedule = Schedule {},
  on.change: Schedule,
) {
  var stroke: Stroke? = none
  var tab_stop: Hour = 0
  live shown = if touches.is_for_page { schedule } else { @stroke?.over(schedule) else schedule }

  fn begin(hour: Hour) {
    @stroke = Stroke { from: hour, to: hour, is_on: not schedule.has(hour) }
  }

  fn finish() {
    if @stroke.take() is some(done) { on.change(done.over(schedule)) }
  }

  fn move_focus(event: KeyEvent) {
    move = list_keys.move_for(event.key, :row) else return
    next = list_keys.item_after(move, @tab_stop, 24, :wrap, _ => true) else return
    event.prevent_default()
    Window.focus("{id}-{next}")
  }

  <div
    class="hour-strip"
    id={id}
    role="group"
    aria-label="{label}: {words.hours(schedule)}"
    on.pointerdown={if can_paint and event.button == 0 { begin(hour_under(event)) }}
    on.pointermove={if edit @stroke is some(stroke) { stroke.to = hour_under(event) }}
    on.pointerup={if touches.is_for_page { @stroke = none } else { finish() }}
    on.pointercancel={@stroke = none}
    on.keydown={move_focus(event)}
  >
    for hour in 0..24 {
      // The strip handles the pointer, so the buttons are only pressed by keys and screen readers.
      <button
        type="button"
        class="plain"
        class.flagged={flagged.has(hour)}
        id="{id}-{hour}"
        tabindex={if hour == @tab_stop { 0 } else { -1 }}
        aria-label="{label} at {words.clock(hour)}"
        aria-pressed={@shown.has(hour)}
        data-tip={words.clock(hour)}
        on.focus={@tab_stop = hour}
        on.click={
          if event.click_count == 0 {
            begin(hour)
            finish()
          }
        }
      ></button>
    }
  </div>
}

pub view HourScale() {
  <div class="hour-scale" aria-hidden="true">
    for hour in [0, 6, 12, 18] { <span>{words.clock(hour)}</span> }
  </div>
}
