// One monkey or one visitor, whom the viewer can pick out of the picture.
import shading { Vec2 }
import ../life/world { World }

// A monkey is known by its birth number, so that a baby doesn't inherit the viewer's attention.
pub type Subject = monkey(birth_number: Int) | visitor(Size)

// None if they aren't on the terrace.
pub fn Subject.feet(self, world: World) -> Vec2? {
  match self {
    :monkey(number) => world.monkeys[try find_monkey(world, number)].body.at
    :visitor(id) => if world.visitors[id].errand == :at_home {
      none
    } else {
      world.visitors[id].body.at
    }
  }
}

pub fn find_monkey(world: World, birth_number: Int) -> Size? {
  world.monkeys.find_where(monkey => monkey.number == birth_number)
}
