// The canvas. A drag or a pinch moves the camera, and a tap uses the chosen tool.
import browser
import shading { Vec2, vec2 }
import extra/gestures
import ./session

fn size_of(event: PointerEvent) -> Vec2 {
  vec2(F32(max(event.width, 1.0)), F32(max(event.height, 1.0)))
}

pub view Stage() {
  var pointers = gestures.Pointers.new()

  <canvas
    role="img"
    aria-label="A garden terrace above the sea, where monkeys steal from a crowd and trade for fruit."
    on.mount={await session.play(element)}
    on.pointerdown={if event.button == 0 { @pointers.press(event) }}
    on.pointermove={
      if @pointers.move(event) is some(motion) { session.move_camera(motion, size_of(event)) }
    }
    on.pointerup={
      if @pointers.lift(event) {
        session.tap(vec2(F32(event.x), F32(event.y)), size_of(event))
      }
    }
    on.pointercancel={@pointers.cancel(event)}
    on.wheel.prevent={session.move_camera(
      gestures.wheel(event, always_zooms: true),
      size_of(event),
    )}
  ></canvas>
}
