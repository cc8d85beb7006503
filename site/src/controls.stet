// What the viewer has chosen or opened, and whether they aim with the keyboard.
import ./rules/kinds { Kind }

pub type Tool = look | clap | stock | give(Kind)

// What can be opened over the terrace. There's room for only one at a time.
pub type Sheet = legend | chart(Kind)

pub const fast_forward = 4

pub var tool = Tool.clap
pub var is_paused = false
pub var is_fast = false
pub var is_aiming = false
pub var sheet: Sheet? = none

// How many seconds pass in the world for each real one.
pub live speed = if @is_paused { 0 } else if @is_fast { fast_forward } else { 1 }

pub fn choose(chosen: Tool) { @tool = chosen }
pub fn toggle_pause() { @is_paused = not @is_paused }
pub fn toggle_fast() { @is_fast = not @is_fast }
pub fn set_aiming(is_on: Bool) { @is_aiming = is_on }

pub fn toggle_sheet(chosen: Sheet) {
  @sheet = if @sheet == chosen { none } else { chosen }
}

pub fn close_sheet() { @sheet = none }

pub const tools = [Tool.look, :clap, :stock] + Kind.all.map(kind => Tool.give(kind))

pub fn Tool.label(self) -> Text {
  match self {
    :look => "Look"
    :clap => "Clap"
    :stock => "Stock"
    :give(kind) => kind.label
  }
}

pub fn Tool.hint(self) -> Text {
  match self {
    :look => "Tap a monkey or a visitor to see what they know. Scroll or pinch to zoom."
    :clap => "Tap near a thief to make it drop its loot, or shake a tree."
    :stock => "Tap a stall to bring it a crate of bananas."
    :give(:crown) =>
      "Tap a visitor to crown them and put them at ease. See what the monkeys make of it."
    :give(kind) => "Tap a visitor to give them {kind.with_article()} and put them at ease."
  }
}
