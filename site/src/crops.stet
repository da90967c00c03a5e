// The four crops, and the farm's rules about where each of them will grow.

pub table Crop | title: Str {
  beans        | "Beans"
  wheat        | "Wheat"
  roots        | "Roots"
  clover       | "Clover"
}

// How wet a patch of soil is in one year.
pub type Wetness = dry | marshy | flooded

pub table Rule | title: Str     | wording: Str {
  bean_blight  | "Bean blight"  | "Beans follow only wheat or roots."
  hungry_wheat | "Hungry wheat" | "Wheat follows only beans or clover."
  wireworm     | "Wireworm"     | "Roots follow only beans or wheat."
  marsh_rot    | "Marsh rot"    | "A marsh is too wet for roots."
  flood_water  | "Flood water"  | "A flood drowns wheat and roots."
}

// The rule that's broken if `crop` is grown the year after `previous`, on the same soil.
pub table succession_rule(crop: Crop, previous: Crop) -> Rule? {
  :beans | :beans or :clover => :bean_blight
  :wheat | :wheat or :roots  => :hungry_wheat
  :roots | :roots or :clover => :wireworm
  _      | _                 => none
}

// The rule that's broken if `crop` is grown on soil this wet.
pub table wetness_rule(crop: Crop, wetness: Wetness) -> Rule? {
  :roots           | :marshy  => :marsh_rot
  :wheat or :roots | :flooded => :flood_water
  _                | _        => none
}

pub fn Crop.may_follow(self, previous: Crop) -> Bool { succession_rule(self, previous) is none }

pub fn Crop.grows_in(self, wetness: Wetness) -> Bool { wetness_rule(self, wetness) is none }

// The tables agree with the wording that the player reads.
pub proof fn succession_is_as_worded(previous: Crop) {
  claim Crop.beans.may_follow(previous) == (previous is :wheat | :roots)
  claim Crop.wheat.may_follow(previous) == (previous is :beans | :clover)
  claim Crop.roots.may_follow(previous) == (previous is :beans | :wheat)
  claim Crop.clover.may_follow(previous)
}

// A failure is blamed on the rule whose wording it breaks.
pub proof fn the_right_rule_is_blamed(crop: Crop, previous: Crop, wetness: Wetness) {
  claim if succession_rule(crop, previous) is some(rule) {
    (crop, rule) is (:beans, :bean_blight) | (:wheat, :hungry_wheat) | (:roots, :wireworm)
  }

  claim if wetness_rule(crop, wetness) is some(rule) {
    (wetness, rule) is (:marshy, :marsh_rot) | (:flooded, :flood_water)
  }
}

pub proof fn wetness_is_as_worded(crop: Crop) {
  claim crop.grows_in(:dry)
  claim crop.grows_in(:marshy) == (crop != :roots)
  claim crop.grows_in(:flooded) == (crop is :beans | :clover)
}
