// One monkey.
import shading { Vec2, saturate }
import ../rules/haggle { Demand }
import ../rules/kinds { Kind }
import ../rules/prices { Hunger, Memory, offers_to_refuse }
import ./ransom { Talks }
import ./terrace { Gang }
import ./ticker { tick }
import ./walker { Walker }

// Each unnamed number is that of a belonging in the ledger.
pub type Task =
  | resting
  | eating
  | stalking(Size)
  | pouncing(Size)
  | fleeing(Size)
  | waiting(Size)
  | haggling(Talks)
  | bringing_fruit
  | hanging_up(Size)
  | watching(elder: Size)
  | scattering
  | retiring

// A monkey's life is measured in seconds.
pub const childhood: F32 = 220
pub const lifespan: F32 = 550

pub const leap_seconds: F32 = 0.7

// A monkey that has just eaten its fill is starving after this long.
const seconds_to_starve: F32 = 90
const meal: F32 = 0.2

// `number` counts the births up to its own. `appetite` runs from 0 to 1. `spot` is where its task
// takes it, and `wait` counts down the seconds of any task that takes time. `airborne` counts down
// those of a leap.
pub data Monkey {
  number: Int,
  gang: Gang,
  age: F32,
  body: Walker,
  spot: Vec2,
  appetite: F32 = 0.4,
  memory: Memory = Memory(),
  task: Task = :resting,
  wait: F32 = 0,
  airborne: F32 = 0,
}

pub fn Monkey.new(number: Int, gang: Gang, at: Vec2, age: F32) -> Monkey {
  Monkey { number, gang, age, body: Walker { at }, spot: at }
}

pub fn Monkey.begin(edit self, task: Task, seconds: F32 = 0) { (@task, @wait) = (task, seconds) }

pub fn Monkey.pass_time(edit self) {
  @age += tick
  @wait -= tick
  @airborne = max(@airborne - tick, 0)
  @appetite = saturate(@appetite + tick / seconds_to_starve)
}

pub fn Monkey.is_young(self) -> Bool { @age < childhood }
pub fn Monkey.is_trading(self) -> Bool { @task is :fleeing(_) | :waiting(_) | :haggling(_) }

pub fn Monkey.quarry(self) -> Size? {
  if @task is :stalking(item) | :pouncing(item) { item } else { none }
}

pub fn Monkey.loot(self) -> Size? {
  match @task {
    :fleeing(item) | :waiting(item) | :hanging_up(item) => item
    :haggling(talks) => talks.item
    else => none
  }
}

pub fn Monkey.has_room_for_a_fruit(self) -> Bool { @appetite >= meal }

pub fn Monkey.eat(edit self) {
  @appetite = saturate(@appetite - meal)
  @begin(:eating, 1.3)
}

pub fn Monkey.hunger(self) -> Hunger {
  if @appetite < 0.3 {
    :full
  } else if @appetite < 0.6 {
    :peckish
  } else if @appetite < 0.9 {
    :hungry
  } else {
    :starving
  }
}

// The terms that it would open a haggle with now.
pub fn Monkey.demand_for(self, kind: Kind) -> Demand {
  asking = @memory.asking_price(kind, @hunger())
  Demand { asking, refusals: offers_to_refuse(asking, @hunger()) }
}
