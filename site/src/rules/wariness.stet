// What a visitor has learned to hold tightly. They have one hand free, so they have to choose.
import ./haggle { Budget, Demand, Haggle }
import ./kinds { Kind, Price }

const max_worry = 20
const worry_to_act = 3
const comfort_of_a_gift = 8

type Worry = Int where 0 <= it <= max_worry

pub type Lesson = saw_theft | was_robbed | paid(Price) | hung_up(worth: Price)

// A dear ransom is remembered longest, so the crowd comes to guard what the monkeys prize.
fn Lesson.weight(self) -> Size {
  match self {
    :saw_theft => 1
    :was_robbed => worry_to_act
    :paid(price) => price
    :hung_up(worth) => worth
  }
}

pub type Wariness { worries: Map<Kind, Worry> = Map() }

pub fn Wariness.new() -> Wariness {
  claim every kind: Kind { result.worry(kind) == 0 }

  Wariness {}
}

pub fn Wariness.worry(self, kind: Kind) -> Int { @worries.get(kind) else 0 }

pub fn Wariness.learn(edit self, kind: Kind, lesson: Lesson) {
  spec added = match lesson {
    :saw_theft => 1
    :was_robbed => 3
    :paid(price) => price
    :hung_up(worth) => worth
  }

  claim @worry(kind) == min((old self).worry(kind) + added, 20)
  claim @worry(kind) >= (old self).worry(kind)
  claim if lesson == :was_robbed { @tightest([kind]) == kind }
  claim every other: Kind { other == kind or @worry(other) == (old self).worry(other) }

  @worries[kind] = min(@worry(kind) + lesson.weight(), max_worry)
}

// Nobody forgets about a kind of thing while their own is `gone`.
pub fn Wariness.fade(edit self, gone: [Kind]) {
  claim every kind: Kind {
    spec was = (old self).worry(kind)
    @worry(kind) == if gone.has(kind) { was } else { max(was - 1, 0) }
  }

  @lower(1, gone)
}

// A gift puts them at ease, though not about a kind of thing while their own is `gone`.
pub fn Wariness.ease(edit self, gone: [Kind]) {
  claim every kind: Kind {
    spec was = (old self).worry(kind)
    @worry(kind) == if gone.has(kind) { was } else { max(was - 8, 0) }
  }

  @lower(comfort_of_a_gift, gone)
}

fn Wariness.lower(edit self, amount: Size, gone: [Kind]) {
  for kind, edit worry in @worries {
    if not gone.has(kind) { worry = max(worry - amount, 0) }
  }
}

// Of the things that they carry, the one that they worry about most, if that's enough to act on.
pub fn Wariness.tightest(self, carried: [Kind]) -> Kind? {
  claim (result is none) == every kind in carried { @worry(kind) < 3 }
  claim if result is some(chosen) {
    carried.has(chosen) and every kind in carried { @worry(kind) <= @worry(chosen) }
  }

  dearest = try carried.max_by(kind => @worry(kind))
  if @worry(dearest) >= worry_to_act { dearest } else { none }
}

// A haggle's limit is what the thing is worth to its owner, or their fruit if that's less.
pub proof fn a_hanging_teaches_as_much_as_any_ransom(
  wariness: Wariness,
  kind: Kind,
  worth: Price,
  demand: Demand,
  budget: Budget,
) {
  claim if budget.limit <= worth {
    every offer in Haggle(demand, budget).offers {
      worry_after(wariness, kind, :hung_up(worth)) >= worry_after(wariness, kind, :paid(offer))
    }
  }
}

fn worry_after(take wariness: Wariness, kind: Kind, lesson: Lesson) -> Int {
  wariness.learn(kind, lesson)
  wariness.worry(kind)
}
