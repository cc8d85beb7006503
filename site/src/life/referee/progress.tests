// Checks that nobody is stuck. Each clock here restarts only when something has been achieved, so
// going round a loop of errands doesn't help, as it would with the world's own timers.
import ../terrace { distance }
import ../ticker { ticks_per_second }
import ../world { World }
import ./snapshot { Snapshot }

// Each number is that of a visitor, a monkey or a belonging.
type Goal = next_stop(Size) | home(Size) | rest(Size) | retirement(Size) | owner(Size)

// The comments give the longest that each took in 64 hours of play, much of it with a viewer
// who gave things away, stocked or clapped at every thief. Someone who's robbed three times is
// slow.
table seconds_allowed(goal: Goal) -> Int {
  :next_stop(_)  => 240  // 231
  :home(_)       => 500  // 491
  :rest(_)       => 90   // 59
  :retirement(_) => 680  // 619
  :owner(_)      => 240  // 196
}

// The tick at which each goal was last reached.
pub type Progress { reached: Map<Goal, Int> = Map() }

pub fn Progress.new() -> Progress { Progress {} }

pub fn Progress.check_tick(edit self, before: Snapshot, world: World) {
  now = world.ticker.ticks
  for id, visitor in world.visitors {
    has_changed = visitor.errand != before.visitors[id].errand
    is_at_stop =
      visitor.errand is :admiring | :at_home and distance(visitor.body.at, visitor.spot) < 3
    @check(:next_stop(id), has_changed and is_at_stop, now)
    @check(:home(id), visitor.errand == :at_home, now)
  }

  for id, monkey in world.monkeys {
    is_under_tree = distance(monkey.body.at, monkey.gang.tree) < 11
    @check(:rest(id), monkey.task == :resting and is_under_tree, now)
    @check(:retirement(id), monkey.number != before.monkeys[id].number, now)
  }

  for item, thing in world.ledger.belongings {
    @check(:owner(item), thing.holder is :visitor(_), now)
  }
}

fn Progress.check(edit self, goal: Goal, is_reached: Bool, now: Int) {
  edit since = @reached.get_or_insert(goal, now)
  if is_reached { since = now }
  if now - since > seconds_allowed(goal) * ticks_per_second { panic("{goal} is overdue") }
}
