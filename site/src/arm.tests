fn places_of(arm: Arm) -> List<Int> { arm.colonies.map(colony => Int(colony.place)) }

test "only the bristle that's fed grows, and only until it's full" {
  var arm = Arm(3, 0)
  expect places_of(arm) == [0, 6, 10]
  arm.feed(6, 40)
  expect (arm.ripeness(0), arm.ripeness(6), arm.ripeness(10)) == (35, 75, 35)
  arm.feed(6, 40)
  expect arm.ripeness(6) == 100
}

test "feeding a bare bristle grows nothing" {
  var arm = Arm(3, 0)
  arm.feed(1, 40)
  expect arm == Arm(3, 0) and arm.ripeness(1) == 0
}

test "specks reach every neighbor of a seed but the fallow one, and go no further" {
  var arm = Arm(2, 0)
  for _ in 0..20 { arm.spread(0) }
  expect places_of(arm) == [0, 6, 1, 2, 4, 7, 8]
  expect arm.colonies.map(colony => Int(colony.source)) == [0, 6, 0, 0, 6, 6, 6]
}

test "the comb misses the least ripe, and the ripest bristle lies fallow" {
  var arm = Arm(2, 0)
  arm.spread(0)
  arm.spread(0)
  arm.feed(2, 90)
  arm.feed(0, 20)
  left = arm.combed()
  expect places_of(left) == [6, 1] and left.fallow == 2
  expect left.ripeness(6) == 5
}

test "when every colony is full, the comb misses the youngest" {
  var arm = Arm(2, 0)
  arm.spread(0)
  for place in bristles.places { arm.feed(place, 100) }
  expect places_of(arm.combed()) == [6, 1] and arm.combed().fallow == 0
}
