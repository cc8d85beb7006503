// The ledger says who owns and who holds each belonging, and where every fruit is. Other modules
// can only change it through these methods, so its rules hold whatever the monkeys get up to.
import ./kinds { Kind, Price }

pub type Holder = visitor(Size) | monkey(Size) | tree(gang: Size) | ground
pub data Belonging { kind: Kind, owner: Size, holder: Holder }

// A place where fruit is kept.
pub type Purse = visitor(Size) | monkey(Size) | stall(Size) | hoard(gang: Size)

// Only `Ledger.exchange` can make a Trade, so each one stands for fruit that was really paid.
pub type Trade { pub readonly kind: Kind, pub readonly price: Price }

// A belonging is known by its place in `belongings`, which it never leaves.
pub type Ledger {
  pub readonly belongings: List<Belonging> = [],
  fruit: Map<Purse, Size> = Map(),
  pub readonly delivered: Int = 0,
  pub readonly eaten: Int = 0,
}
  // Every fruit that was delivered is in some purse, or has been eaten.
  claim @fruit.values().sum() + @eaten == @delivered
  // No visitor ever has what belongs to another.
  claim every thing in @belongings {
    if thing.holder is :visitor(id) { id == thing.owner }
  }
  // These compare a ledger before and after each method, including any that's added later.
  claim every method { keeps_owners(old self, self) }
  claim every method except [exchange] { returns_no_loot(old self, self) }
  claim every method except [deliver] { @delivered == old @delivered }
  claim every method except [eat] { @eaten == old @eaten }

pub fn Ledger.new() -> Ledger { Ledger {} }

// Whatever was in the ledger before is still there, and has the same owner.
pub spec fn keeps_owners(before: Ledger, after: Ledger) -> Bool {
  before.belongings.size <= after.belongings.size and every item in 0..before.belongings.size {
    after.belongings[item].owner == before.belongings[item].owner
      and after.belongings[item].kind == before.belongings[item].kind
  }
}

// Nothing went to a visitor from a monkey or from a gang's tree.
pub spec fn returns_no_loot(before: Ledger, after: Ledger) -> Bool {
  before.belongings.size <= after.belongings.size and every item in 0..before.belongings.size {
    if before.belongings[item].holder is :monkey(_) | :tree(_) {
      after.belongings[item].holder is not :visitor(_)
    }
  }
}

// Nothing changed hands, except perhaps `item`.
pub spec fn moves_only(before: Ledger, after: Ledger, item: Size) -> Bool {
  before.belongings.size == after.belongings.size and every other in 0..before.belongings.size {
    other == item or after.belongings[other] == before.belongings[other]
  }
}

// ## Belongings

pub fn Ledger.owns(self, owner: Size, kind: Kind) -> Bool {
  claim result == any thing in @belongings { thing.owner == owner and thing.kind == kind }

  @belongings.any(thing => thing.owner == owner and thing.kind == kind)
}

// A thing is gone while it's with a monkey, in a tree or on the grass.
pub spec fn is_gone(thing: Belonging) -> Bool { thing.holder is not :visitor(_) }

pub spec fn is_kind_gone(books: Ledger, owner: Size, kind: Kind) -> Bool {
  any thing in books.belongings {
    thing.owner == owner and thing.kind == kind and is_gone(thing)
  }
}

// The kinds of thing that a visitor owns and hasn't got.
pub fn Ledger.kinds_gone(self, owner: Size) -> List<Kind> {
  claim every kind: Kind { result.has(kind) == is_kind_gone(self, owner, kind) }

  @belongings
    .filter(thing => thing.owner == owner and thing.holder != :visitor(owner))
    .map(thing => thing.kind)
}

// Gives a visitor a new belonging, unless they already own one of that kind.
pub fn Ledger.hand_out(edit self, owner: Size, kind: Kind) -> Bool {
  spec gift = Belonging { kind, owner, holder: :visitor(owner) }

  claim result == not (old self).owns(owner, kind)
  claim @belongings == if result { old @belongings + [gift] } else { old @belongings }
  claim identical(self, Ledger { ..old self, belongings: @belongings })

  if @owns(owner, kind) { return false }
  @belongings.push(Belonging { kind, owner, holder: :visitor(owner) })
  true
}

// The ways that a belonging can move without any fruit. None leads from a monkey to a visitor.
table can_pass(from: Holder, to: Holder) -> Bool {
  :visitor(_) | :monkey(_)  => true
  :monkey(_)  | :tree(_)    => true
  :monkey(_)  | :ground     => true
  :tree(_)    | :ground     => true
  :ground     | :visitor(_) => true
  _           | _           => false
}

// Moves a belonging that's snatched, hung up, dropped or found. Only its owner may pick it up.
pub fn Ledger.pass(edit self, item: Size, to: Holder) -> Bool {
  require item < @belongings.size
  spec thing = (old @belongings)[item]

  // This says where each holder may get a thing from, and mustn't call the table that it checks.
  claim result == match to {
    :monkey(_) => thing.holder == :visitor(thing.owner)
    :tree(_) => thing.holder is :monkey(_)
    :ground => thing.holder is :monkey(_) | :tree(_)
    :visitor(finder) => thing.holder == :ground and finder == thing.owner
  }

  claim @belongings[item].holder == if result { to } else { thing.holder }
  claim moves_only(old self, self, item)
  claim identical(self, Ledger { ..old self, belongings: @belongings })

  // A monkey is never made to hand something back for nothing, or to give it to another monkey.
  claim if thing.holder is :monkey(_) { @belongings[item].holder is not :visitor(_) }
  claim if thing.holder is :monkey(thief) and @belongings[item].holder is :monkey(id) {
    id == thief
  }

  if to is :visitor(finder) and finder != @belongings[item].owner { return false }
  if not can_pass(@belongings[item].holder, to) { return false }
  @belongings[item].holder = to
  true
}

// ## Fruit

pub fn Ledger.fruit_in(self, purse: Purse) -> Size { @fruit.get(purse) else 0 }

// The only way that fruit comes into the world.
pub fn Ledger.deliver(edit self, stall: Size, count: Size) {
  claim every purse: Purse {
    @fruit_in(purse)
      == (old self).fruit_in(purse) + (if purse == :stall(stall) { count } else { 0 })
  }

  claim @delivered == old @delivered + count and @belongings == old @belongings

  @fruit[:stall(stall)] = @fruit_in(:stall(stall)) + count
  @delivered += count
}

// The only way that fruit leaves it. Returns false if the purse is empty.
pub fn Ledger.eat(edit self, from: Purse) -> Bool {
  claim result == ((old self).fruit_in(from) > 0)
  claim every purse: Purse {
    @fruit_in(purse) == (old self).fruit_in(purse) - (if result and purse == from { 1 } else { 0 })
  }

  claim @delivered == old @delivered and @belongings == old @belongings

  if @fruit_in(from) == 0 { return false }
  @fruit[from] = @fruit_in(from) - 1
  @eaten += 1
  true
}

// No fruit was moved, delivered or eaten.
pub spec fn keeps_fruit(before: Ledger, after: Ledger) -> Bool {
  every purse: Purse { after.fruit_in(purse) == before.fruit_in(purse) }
}

// Exactly `count` fruits went from one purse to the other, and no other fruit moved.
pub spec fn pays(before: Ledger, after: Ledger, from: Purse, to: Purse, count: Int) -> Bool {
  after.delivered == before.delivered and every purse: Purse {
    after.fruit_in(purse)
      == before.fruit_in(purse)
        - (if purse == from { count } else { 0 })
        + (if purse == to { count } else { 0 })
  }
}

// Moves as many fruits as are wanted, or all that there are, and returns how many that was.
pub fn Ledger.carry(edit self, from: Purse, to: Purse, wanted: Size) -> Size {
  claim result == min(wanted, (old self).fruit_in(from))
  claim pays(old self, self, from, to, result) and @belongings == old @belongings

  count = min(wanted, @fruit_in(from))
  @fruit.get_or_insert(from, 0) -= count
  @fruit.get_or_insert(to, 0) += count
  count
}

// ## Ransoms

// The belonging goes back to its owner and the price goes to the monkey, or else nothing happens.
pub fn Ledger.exchange(edit self, item: Size, monkey: Size, price: Price) -> Trade? {
  require item < @belongings.size
  spec thing = (old @belongings)[item]
  spec can_pay = (old self).fruit_in(:visitor(thing.owner)) >= price

  claim (result is not none) == (thing.holder == :monkey(monkey) and can_pay)
  claim if result is none { identical(self, old self) }
  claim if result is some(trade) {
    trade.kind == thing.kind
      and trade.price == price
      and @belongings[item].holder == :visitor(thing.owner)
      and pays(old self, self, :visitor(thing.owner), :monkey(monkey), price)
  }

  claim moves_only(old self, self, item)

  (kind, owner) = (@belongings[item].kind, @belongings[item].owner)
  if @belongings[item].holder != :monkey(monkey) { return none }
  if @fruit_in(:visitor(owner)) < price { return none }
  _ = @carry(:visitor(owner), :monkey(monkey), price)
  @belongings[item].holder = :visitor(owner)
  Trade { kind, price }
}
