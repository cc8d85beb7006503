// Visitor 7 has five fruits, and monkey 2 has their hat, which is item 0.
fn after_a_theft() -> Ledger {
  var ledger = Ledger()
  expect ledger.hand_out(7, :hat)
  ledger.deliver(0, 8)
  expect ledger.carry(:stall(0), :visitor(7), 5) == 5
  expect ledger.pass(0, :monkey(2))
  ledger
}

test "an exchange moves the hat and the fruit together" {
  var ledger = after_a_theft()
  expect ledger.exchange(0, 2, 3) == Trade { kind: :hat, price: 3 }
  expect ledger.belongings == [Belonging { kind: :hat, owner: 7, holder: :visitor(7) }]
  expect (ledger.fruit_in(:visitor(7)), ledger.fruit_in(:monkey(2))) == (2, 3)
}

test "nothing moves if the owner can't pay, or if another monkey has the hat" {
  var ledger = after_a_theft()
  expect ledger.exchange(0, 2, 6) is none
  expect ledger.exchange(0, 1, 3) is none
  expect ledger == after_a_theft()
}

test "a hat that goes by way of a tree and the ground is still its owner's alone" {
  var ledger = after_a_theft()
  expect not ledger.pass(0, :visitor(7))
  expect ledger.pass(0, :tree(1)) and ledger.pass(0, :ground)
  expect not ledger.hand_out(7, :hat)
  expect not ledger.pass(0, :visitor(8))
  expect ledger.pass(0, :visitor(7))
}

test "a purse gives no more fruit than it has" {
  var ledger = after_a_theft()
  expect ledger.carry(:stall(0), :visitor(1), 10) == 3
  expect not ledger.eat(:stall(0))
  expect ledger.eat(:visitor(1))
  expect (ledger.delivered, ledger.eaten, ledger.fruit_in(:visitor(1))) == (8, 1, 2)
}

test "a belonging goes round from owner to monkey to tree to ground, and takes no short cut" {
  var ledger = Ledger()
  expect ledger.hand_out(7, :hat)
  holders = [Holder.visitor(7), :visitor(8), :monkey(1), :monkey(2), :tree(0), :tree(1), :ground]
  round: List<(Holder, List<Holder>)> = [
    (:monkey(2), [:monkey(1), :monkey(2)]),
    (:tree(1), [:tree(0), :tree(1), :ground]),
    (:ground, [:ground]),
    (:visitor(7), [:visitor(7)]),
  ]

  for (next, open) in round {
    expect holders.filter(to => (copy ledger).pass(0, to)) == open
    expect ledger.pass(0, next)
  }
}
