fn price_after(rides: [Trader]) -> Int {
  var loaf = Loaf {}
  for trader in rides { loaf.ride_with(trader) }
  loaf.price()
}

test "each cargo has its own effect on the price" {
  expect price_after([:clinic, :phones, :cloth, :nets, :peppers, :provisions]) == 1500
  expect price_after([:school]) == 1350
  expect price_after([:fish]) == 1100
  expect price_after([:water]) == 1200
  expect price_after([:timber]) == 1300
  expect price_after([:corn]) == 1600
  expect price_after([:beans]) == 1800
  expect price_after([:school, :fish, :water, :timber]) == 450
}

test "a bag keeps off smoke and water, but only if it comes first" {
  expect price_after([:provisions, :fish, :water]) == 1500
  expect price_after([:fish, :water, :provisions]) == 800
}

test "a bag is no defense against the school or the timber" {
  expect price_after([:provisions, :school, :timber]) == 1150
}

test "the corn brazier dries a loaf that's already damp" {
  expect price_after([:water, :corn]) == 1600
  expect price_after([:corn, :water]) == 1300
}
