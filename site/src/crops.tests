test "each broken succession is blamed on the rule about the later crop" {
  expect succession_rule(:beans, :clover) == Rule.bean_blight
  expect succession_rule(:wheat, :roots) == Rule.hungry_wheat
  expect succession_rule(:roots, :clover) == Rule.wireworm
  expect succession_rule(:roots, :wheat) is none
}

test "wet soil is blamed on the marsh or on the flood" {
  expect wetness_rule(:roots, :marshy) == Rule.marsh_rot
  expect wetness_rule(:roots, :flooded) == Rule.flood_water
  expect wetness_rule(:wheat, :flooded) == Rule.flood_water
  expect wetness_rule(:wheat, :marshy) is none
}
