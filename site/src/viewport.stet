// The browser's window, as it's resized.
import shading { Vec2, vec2 }

// The windows that have no room for the going rates beside the news or a card.
const narrow = "(width < 560px), (width <= 760px) and (height > 500px)"

pub var size = measure()
pub var is_narrow = Window.matches_media(narrow)

task follow_window {
  loop {
    await Window.wait_for(["resize"])
    (@size, @is_narrow) = (measure(), Window.matches_media(narrow))
  }
}

fn measure() -> Vec2 {
  (width, height) = Window.size()
  vec2(F32(max(width, 1)), F32(max(height, 1)))
}
