// A slider for one of the plan's percentages. The browser moves its knob as soon as a finger lands,
// even one that goes on to scroll. So what a finger does is only a preview until it lifts.
import ../home
import ../touches
import ../rules/dial { Dial }

type Finger = away | landed | moved

pub view PercentSlider(dial: Dial) {
  var finger = Finger.away
  var under_finger: Int? = none
  live unsaved = if touches.is_for_page { none } else { @under_finger }
  live percent = dial.percent_in(home.supply)
  live knob = @unsaved else @percent

  fn move_knob(to: Int) {
    if @finger == :away {
      home.slide(dial, to)
    } else {
      @under_finger = to
      if @finger == :moved and not touches.is_for_page { home.preview(dial, to) }
    }
  }

  fn end_touch() {
    if @unsaved is some(to) { home.set_dial(dial, to) }
    home.end_slide()
    @finger = :away
    @under_finger = none
  }

  // The knob may still follow a finger whose pointer was canceled, so this goes by touch events.
  <label>
    <span>{dial.label} <b>"{@percent}%"</b></span>
    <input
      type="range"
      min="0"
      max={dial.highest}
      aria-label={dial.label}
      value={@knob}
      on.input={move_knob(value)}
      on.change={home.end_slide()}
      on.blur={home.end_slide()}
      on.touchstart={@finger = :landed}
      on.touchmove={if @finger == :landed { @finger = :moved }}
      on.touchend={end_touch()}
      on.touchcancel={end_touch()}
    />
  </label>
}
