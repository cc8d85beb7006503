// The canvas. A drag or a pinch moves the camera, and a tap uses the chosen tool. With a keyboard,
// the arrows move a sight, and Enter taps there.
import browser
import shading { Vec2, vec2 }
import extra/gestures
import ./controls
import ./lens
import ./session

// An arrow moves the sight by a tenth of this, which is less than the gap between two visitors.
const key_frame = 30.0

fn size_of(event: PointerEvent) -> Vec2 {
  vec2(F32(max(event.width, 1.0)), F32(max(event.height, 1.0)))
}

fn press_key(event: KeyEvent) {
  if gestures.key(event, key_frame, key_frame) is some(motion) {
    lens.steer_sight(motion)
  } else if event.key is "Enter" | " " {
    // If the sight was hidden, the first press only shows where a tap would fall.
    if controls.is_aiming and not event.repeat { session.tap(lens.point_in_sight()) }
  } else {
    return
  }

  event.prevent_default()
  controls.set_aiming(true)
}

pub view Stage() {
  var pointers = gestures.Pointers.new()

  <canvas
    role="application"
    tabindex="0"
    aria-label="A garden terrace above the sea, where monkeys steal from a crowd and trade for fruit."
    on.mount={await session.play(element)}
    on.keydown={press_key(event)}
    on.keyup={if event.key == "Tab" { controls.set_aiming(true) }}
    on.blur={controls.set_aiming(false)}
    on.pointerdown={
      controls.set_aiming(false)
      if event.button == 0 { @pointers.press(event) }
    }
    on.pointermove={
      if @pointers.move(event) is some(motion) { lens.follow(motion, size_of(event)) }
    }
    on.pointerup={
      if @pointers.lift(event) {
        session.tap(lens.point_under(vec2(F32(event.x), F32(event.y)), size_of(event)))
      }
    }
    on.pointercancel={@pointers.cancel(event)}
    on.wheel.prevent={lens.follow(gestures.wheel(event, always_zooms: true), size_of(event))}
  ></canvas>
  if controls.is_aiming {
    <div class="sight" style.left="{lens.sight.x}px" style.top="{lens.sight.y}px"></div>
  }
}
