// Puts beds, failures, mistakes, reasons and hints into words. A bed is named as it lies in the
// year that's showing.
import ./crops { Crop, Rule }
import ./field { Field }
import ./foresight { Reason }
import ./grid { Year, year_before }
import ./harvest { Failure }
import ./hints { Hint }
import ./mistakes { Blame, Part }
import ./plan { Plan, Planting }

// Such as "the staked clover at A1".
pub fn bed_name(bed: Planting, year: Year, field: Field) -> Text {
  staked = if field.is_staked(bed.bed) { "staked " } else { "" }
  "the {staked}{bed.crop.name} at {bed.first_patch(year, field.side()).name()}"
}

// Such as "the wheat at C1, the roots at A3 and the beans at C3".
pub fn bed_names(beds: [Planting], year: Year, field: Field) -> Text {
  var names = beds.map(bed => bed_name(bed, year, field))
  last = names.pop() else return ""
  if names.is_empty() { last } else { "{names.join(", ")} and {last}" }
}

// Beans follow, but wheat follows.
fn by_number(crop: Crop, plural: Str, singular: Str) -> Text {
  if crop is :beans | :roots { plural } else { singular }
}

// `rule` is one of the two about water.
fn water_name(rule: Rule) -> Str {
  if rule == :marsh_rot { "a marsh" } else { "a flood" }
}

// Such as "B3, year 4 → year 1", or "B3, year 2" if only one year is involved.
pub fn place_and_years(failure: Failure) -> Text {
  (place, year) = (failure.cell.name(), failure.year)
  if failure.is_from_water() { return "{place}, year {year.number}" }
  "{place}, year {year_before(year).number} → year {year.number}"
}

// Such as "Wheat after roots".
pub fn what_happened(failure: Failure) -> Text {
  if failure.previous is some(previous) { return "{failure.crop.title} after {previous.name}" }
  "{failure.crop.title} in {water_name(failure.rule)}"
}

// Such as "the beans at A3 follow the staked clover at A1".
pub fn blame_in_words(blame: Blame, year: Year, field: Field) -> Text {
  crop = blame.bed.crop
  deed = match blame.followed {
    some(bed) if bed == blame.bed => by_number(crop, "follow themselves", "follows itself")
    some(bed) => "{by_number(crop, "follow", "follows")} {bed_name(bed, year, field)}"
    none => "{by_number(crop, "meet", "meets")} {water_name(blame.rule)}"
  }

  "{bed_name(blame.bed, year, field)} {deed}"
}

pub table part_in_words(part: Part) -> Str {
  :failing_bed  => "the failing bed"
  :followed_bed => "the bed that's followed"
  :water        => "the water to blame"
}

// Such as "the staked wheat at D1 would follow the roots".
pub fn reason_in_words(reason: Reason, crop: Crop, year: Year, field: Field) -> Text {
  held = "the {crop.name}"
  match reason.trouble {
    :follows(bed) => "{held} would follow {bed_name(bed, year, field)}"
    :follows_itself => "{held} would follow {by_number(crop, "themselves", "itself")}"
    :is_followed_by(bed) => "{bed_name(bed, year, field)} would follow {held}"
    :meets_water(patch, wet_year) => "too wet on {patch.name()} in year {wet_year.number}"
  }
}

// `plan` is the one that the hint was asked about.
pub fn hint_in_words(hint: Hint, year: Year, plan: Plan, field: Field) -> Text {
  deed = match hint {
    :plant(bed) => "You're on the right track. The farmer adds {bed_name(bed, year, field)}"
    :lift(bed) => "The farmer takes up {bed_name(bed, year, field)}"
  }

  match hint.why(year, plan, field) {
    some(:only_way(patch)) => "{deed}, since there was no other way to cover {patch.name()}."
    some(:no_way(patch)) => "{deed}, which left no way to cover {patch.name()}."
    some(:mistake(mistake)) => "{deed}. {mistake.blame.rule.title}: "
      + "{blame_in_words(mistake.blame, year, field)}, "
      + "which costs {mistake.cost().with_noun("harvest", "harvests")}."
    none => if hint is :lift(_) { "{deed}, which led to a dead end." } else { "{deed}." }
  }
}
