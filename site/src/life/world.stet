// All that there is on the terrace, and the order in which it moves.
import random { Rng }
import shading { Vec2 }
import ../rules/kinds { Kind, Price }
import ../rules/ledger { Ledger, keeps_owners }
import ./crazes
import ./crowd
import ./events { Event, Happening }
import ./fashion { Fashion, raised }
import ./history { History }
import ./lawn { Lawn }
import ./market
import ./monkey { Monkey, lifespan }
import ./promises/dealings
import ./promises/marking
import ./promises/worries
import ./promises/worths
import ./renown { Renown }
import ./routes { Routes }
import ./scaffolding
import ./strays { Stray }
import ./terrace { Gang, Obstacle }
import ./ticker { Ticker, tick, ticks_per_second }
import ./troop
import ./visitor { Visitor, first_belongings }

const visitor_count = 58
const monkeys_per_gang = 5

// The ledger knows each visitor and monkey by their place in its list.
pub data World {
  rng: Rng,
  ticker: Ticker = Ticker {},
  ledger: Ledger = Ledger(),
  fashion: Fashion = Fashion(),
  history: History = History(),
  lawn: Lawn = Lawn(),
  routes: Routes,
  visitors: List<Visitor> = [],
  monkeys: List<Monkey> = [],
  renown: List<Renown> = Gang.all.map(_ => Renown()),
  births: Int = 0,
  announced: Int = 0,
  strays: Map<Size, Stray> = Map(),
  happenings: List<Happening> = [],
}

pub fn World.new(seed: Int) -> World {
  var world = World { rng: random.new(seed), routes: Routes(Lawn(), []) }
  for id in 0..visitor_count {
    world.visitors.push(Visitor(edit world.rng))
    for kind in first_belongings(edit world.rng) { _ = world.ledger.hand_out(id, kind) }
  }

  for gang in Gang.all { world.settle(gang) }

  for stall in terrace.stalls { market.stock(edit world.ledger, stall, market.opening_stock) }
  world
}

// Their ages are evenly spread, from the eldest down, so a gang always has both thieves and pupils.
fn World.settle(edit self, gang: Gang) {
  for rank in reverse 0..monkeys_per_gang {
    age = (F32(rank) + F32(Int(gang)) * 0.3) * lifespan / F32(monkeys_per_gang)
    @births += 1
    @monkeys.push(Monkey(@births, gang, troop.spot_under(gang, edit @rng, 5.5, 10), age))
  }
}

pub fn World.step(edit self) {
  claim keeps_owners(old @ledger, @ledger)
  claim dealings.sells_only_at_the_agreed_price(old self, self)
  claim dealings.charges_nobody_for_nothing(old self, self)
  claim dealings.teaches_only_by_sales(old self, self)
  claim dealings.hungers_only_with_time(old self, self)
  claim worries.forgets_nothing_that_is_gone(old self, self)
  claim worries.takes_hangings_to_heart(old self, self)
  claim worths.keeps_the_worth_of_what_stays_gone(old self, self)
  claim marking.marks_each_haggle_once(old self, self)

  // Everyone gets one turn, in the order of their lists.
  claim crowd.step.calls.size == old @visitors.size and troop.step.calls.size == old @monkeys.size
  claim before crowd.step(_, id) { id == crowd.step.calls.size }
  claim before troop.step(_, id) { id == troop.step.calls.size }

  @pass_time()
  @move_crowd()
  spec unmoved = self
  @move_monkeys()
  spec moved = self
  if @ticker.is_due(ticks_per_second / 2) { @lawn.regrow(0.5) }
  if @ticker.is_due(ticks_per_second / 2, offset: 7) { @routes.reconsider(@lawn, @territories()) }
  proof scaffolding.same_marks_due(unmoved, moved, old self, self, @monkeys.size)
}

fn World.pass_time(edit self) {
  // No worry changes here, even when a thing falls from a tree.
  claim identical(@visitors, old @visitors)
  claim scaffolding.follows_the_clock(old self, self)

  @ticker.ticks += 1
  for edit happening in @happenings { happening.age += tick }
  @happenings.retain(happening => happening.age < events.lifetime)

  leaders_takings = @renown.map(gang => gang.takings).max() else 0
  for edit gang in @renown { gang.pass_time(tick, leaders_takings) }
  crazes.step(edit self)
  @history.forget_the_old(@ticker.ticks)
  strays.step(edit self)
  market.step(edit @ledger, @ticker)
}

fn World.move_crowd(edit self) {
  claim scaffolding.follows_visitors_turns(old self, self, @visitors.size)

  for id in 0..@visitors.size {
    invariant scaffolding.follows_visitors_turns(old self, self, id)

    crowd.step(edit self, id)
  }
}

fn World.move_monkeys(edit self) {
  claim scaffolding.follows_monkeys_turns(old self, self, @monkeys.size)

  for id in 0..@monkeys.size {
    invariant scaffolding.follows_monkeys_turns(old self, self, id)

    spec earlier = self
    troop.step(edit self, id)
    proof scaffolding.one_more_turn(old self, earlier, self, id)
  }
}

pub fn World.run(edit self, seconds: Int) {
  for _ in 0..seconds * ticks_per_second { @step() }
}

pub fn World.announce(edit self, event: Event, at: Vec2) {
  @announced += 1
  @happenings.push(Happening { id: @announced, event, at })
}

pub fn World.owner_of(self, item: Size) -> Size { @ledger.belongings[item].owner }
pub fn World.kind_of(self, item: Size) -> Kind { @ledger.belongings[item].kind }

// Whether a craze counts toward what a belonging is worth.
pub fn World.is_prized(self, item: Size) -> Bool {
  @fashion.counts_for(item, @ledger.belongings[item])
}

// The most that its owner would pay for a belonging.
pub fn World.worth_of(self, item: Size) -> Price {
  usual = @visitors[@owner_of(item)].usual_worth_of(@kind_of(item))
  if @is_prized(item) { raised(usual) } else { usual }
}

// The ground that the crowd keeps away from, for each gang in turn.
pub fn World.territories(self) -> List<Obstacle> {
  Gang.all.map(gang => @renown[Int(gang)].territory(gang))
}
