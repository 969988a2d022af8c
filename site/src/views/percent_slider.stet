// A slider for one of the plan's percentages. state/sliding.stet says when its figure is saved.
import ../rules/slider { Slider }
import ../state/home
import ../state/sliding

pub view PercentSlider(slider: Slider) {
  live percent = slider.percent_in(home.supply)
  live knob = sliding.due_on_lifting(slider) else @percent

  // Another tab can take the margin's slider from under a finger, which is then never heard to
  // lift.
  task forget_finger_when_gone {
    on_exit(() => sliding.forget_finger(slider))
    await sleep(forever)
  }

  // The knob may still follow a finger whose pointer was canceled, so this goes by touch events.
  <label>
    <span>{slider.label} <b>"{@percent}%"</b></span>
    <input
      type="range"
      min="0"
      max={slider.highest}
      aria-label={slider.label}
      value={@knob}
      on.input={sliding.move_knob(slider, value)}
      on.change={sliding.close_step_and_drop_preview()}
      on.blur={sliding.close_step_and_drop_preview()}
      on.touchstart={sliding.land_finger(slider)}
      on.touchmove={sliding.move_finger(slider)}
      on.touchend={sliding.lift_finger(slider)}
      on.touchcancel={sliding.lift_finger(slider)}
    />
  </label>
}
