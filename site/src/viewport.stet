// The browser's window, as it's resized.

// The windows that have no room for the going rates beside the news or a card.
const narrow = "(width < 560px), (width <= 760px) and (height > 500px)"

pub var is_narrow = Window.matches_media(narrow)

task follow_window {
  loop {
    await Window.wait_for(["resize"])
    @is_narrow = Window.matches_media(narrow)
  }
}
