import ./amounts { Lifetime, PackUnits }

// One pack size of one brand. All of a study's products are substitutes for each other.
pub data Product {
  brand: Text,
  pack_units: PackUnits,

  // With 1, a pack has to be used in the week in which it's bought.
  shelf_life_weeks: Lifetime,
}
