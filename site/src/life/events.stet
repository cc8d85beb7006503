// What has just happened, for the picture and the news to tell.
import shading { Vec2 }
import ../rules/kinds { Kind }

pub type Event =
  | snatched(monkey: Size, item: Size)
  | foiled(monkey: Size, item: Size)
  | ransomed(monkey: Size, item: Size, price: Int)
  | refused(monkey: Size, item: Size, offer: Int)
  | watched(youngster: Size, price: Int)
  | born(monkey: Size)
  | dropped(monkey: Size, item: Size)
  | clapped
  | stocked(count: Int)
  | given(item: Size)
  | craze_began(Kind)
  | craze_ended(Kind)

// Each has a higher `id` than the one before. `age` is in seconds.
pub data Happening { id: Int, event: Event, at: Vec2, age: F32 = 0 }

pub const lifetime: F32 = 2.5

// How far a clap carries.
pub const earshot: F32 = 19
