// The world moves in ticks of one length, so the same touches always give the same story.

pub const ticks_per_second = 60
pub const tick: F32 = 1 / F32(ticks_per_second)

pub data Ticker { ticks: Int = 0 }

pub fn Ticker.seconds(self) -> F64 { F64(@ticks) / F64(ticks_per_second) }

// True once in each `period` ticks. Chores that have different offsets fall on different ticks.
pub fn Ticker.is_due(self, period: Int, offset: Int = 0) -> Bool { (@ticks + offset) % period == 0 }
