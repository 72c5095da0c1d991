test "a coral grows best anywhere in its range, including both ends" {
  expect Coral.tabletop.growth(each(400, 555, 700), :sun) == 10
}

test "each meter outside the range, or part of one, costs 2 cm a summer" {
  expect Coral.tabletop.growth(each(399, 300, 701, 800), :sun) == 8
  expect Coral.tabletop.growth(each(299, 801), :sun) == 6
}

test "each step away from the preferred light costs 3 cm a summer" {
  expect Coral.cup.growth(500, :dappled) == 7
  expect Coral.cup.growth(500, :sun) == 4
  expect Coral.brain.growth(500, each(Light.sun, Light.shade)) == 7
}

test "the two losses add up, but a cutting always grows a little" {
  expect Coral.fan.growth(450, :sun) == 3
  expect Coral.staghorn.growth(900, :shade) == 1
}
