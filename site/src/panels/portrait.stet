// What the Look tool says about one monkey or one visitor.
import ../life/monkey { Task }
import ../life/names
import ../life/terrace { Gang }
import ../life/visitor { Errand }
import ../life/world { World }
import ../picture/subject { Subject, find_monkey }
import ../rules/kinds { Kind }
import ./report { describe, name_of }

pub data Fact { key kind: Kind, text: Text }
pub data Portrait { name: Text, about: Text, doing: Text, facts: List<Fact> }

// None for a monkey that has retired.
pub fn Portrait.of(world: World, who: Subject) -> Portrait? {
  match who {
    :monkey(number) => of_monkey(world, try find_monkey(world, number))
    :visitor(id) => of_visitor(world, id)
  }
}

fn of_monkey(world: World, id: Size) -> Portrait {
  monkey = world.monkeys[id]
  known = Kind.all.filter(kind => monkey.memory.going_rate(kind) is not none)
  Portrait {
    name: name_of(world, id),
    about: "{monkey.gang.label} {if monkey.is_young() { "youngster" } else { "elder" }}, {monkey.hunger().name}",
    doing: task_text(monkey.task, world),
    facts: known.map(kind => {
      seen = monkey.memory.recall(kind).map(price => "{price}").join(", ")
      Fact { kind, text: "remembers {seen}, so would ask {monkey.demand_for(kind).asking}" }
    }),
  }
}

fn task_text(task: Task, world: World) -> Text {
  match task {
    :resting => "Resting."
    :eating => "Eating a banana."
    :stalking(item) | :pouncing(item) => "Going after {describe(world, item)}."
    :fleeing(item) => "Running off with {describe(world, item)}."
    :waiting(item) => "Waiting for an offer for {describe(world, item)}."
    :haggling(talks) => {
      left = talks.refusals_left()
      answer = if left == 0 { "take it" } else { "refuse up to {left} more" }
      "Asks {talks.demand.asking}, is offered {talks.offer()}, and will {answer}."
    }
    :bringing_fruit => "Going home."
    :hanging_up(item) => "Hanging up {describe(world, item)}."
    :watching(elder) => "Watching {name_of(world, elder)} trade."
    :scattering => "Running from the noise."
    :retiring => "Retiring to the treetop."
  }
}

fn of_visitor(world: World, id: Size) -> Portrait {
  visitor = world.visitors[id]
  owned = List
    .filled_by(world.ledger.belongings.size, item => item)
    .filter(item => world.owner_of(item) == id)
  Portrait {
    name: names.of_visitor(id),
    about: "Visitor, with {world.ledger.fruit_in(:visitor(id)).with_noun("banana", "bananas")}",
    doing: errand_text(visitor.errand, world),
    facts: owned.map(item => {
      belonging = world.ledger.belongings[item]
      whereabouts = match belonging.holder {
        :visitor(_) => if visitor.clutching == belonging.kind {
          "held tightly"
        } else {
          "held loosely"
        }
        :monkey(thief) => "taken by {name_of(world, thief)}"
        :tree(gang) => "up the {Gang.all[gang].label} tree"
        :ground => "on the grass"
      }

      (worth, worry) = (world.worth_of(item), visitor.wariness.worry(belonging.kind))
      Fact { kind: belonging.kind, text: "worth {worth}, worry {worry}, {whereabouts}" }
    }),
  }
}

fn errand_text(errand: Errand, world: World) -> Text {
  match errand {
    :at_home => "At home, and back soon."
    :strolling => "Strolling."
    :admiring => "Enjoying the garden."
    :startled(_) => "Robbed!"
    :fetching_fruit(_, _) => "Running for fruit."
    :pleading(item) => "Pleading for the {world.kind_of(item).name}."
    :relieved => "Relieved."
    :retrieving(item) => "Fetching the {world.kind_of(item).name}."
  }
}
