test "it takes three thefts seen, or one suffered, to make a visitor hold on" {
  var witness = Wariness(), victim = Wariness()
  for _ in 0..2 { witness.learn(:hat, :saw_theft) }
  expect witness.tightest([:hat]) is none
  witness.learn(:hat, :saw_theft)
  expect witness.tightest([:hat]) == :hat

  victim.learn(:hat, :was_robbed)
  expect victim.tightest([:camera, :hat]) == :hat
  expect victim.tightest([:camera]) is none
}

test "the dearer ransom gets the free hand, until it's forgotten" {
  var wariness = Wariness()
  wariness.learn(:hat, :paid(3))
  wariness.learn(:camera, :paid(8))
  for _ in 0..5 { wariness.fade([]) }
  expect wariness.tightest([:hat, :camera]) == :camera
  wariness.fade([])
  expect wariness.tightest([:hat, :camera]) is none
}
