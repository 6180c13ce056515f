test "the finish changes just where the heat crosses 40, 70 and 100" {
  finishes = [0, 39, 40, 69, 70, 99, 100, 5000].map(heat => finish_for(heat, 0))
  expect finishes == [:raw, :raw, :blush, :blush, :scarlet, :scarlet, :slumped, :slumped]
}

test "the finish changes just where the ash crosses 20 and 50" {
  amounts = [19, 20, 49, 50, 5000]
  expect amounts.map(ash => finish_for(55, ash)) == [:blush, :sesame, :sesame, :frost, :frost]
  expect amounts.map(ash => finish_for(85, ash)) == [:scarlet, :amber, :amber, :jade, :jade]
}
