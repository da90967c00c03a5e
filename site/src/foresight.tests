import random
import ./beds { Bed, Spot }
import ./harvest { failures_of }
import ./mistakes { mistakes_among }
import ./plan { Planting }
import ./sample_games { game_with, jumble }
import ./wild
import ./wording { reason_in_words }

test "soil is crossed out just where planting would add a failure" (
  crop: Crop,
  year: Year,
  seed: u8,
) {
  field = wild.field(5, seed)
  bed = field.beds.find_where(it => it.crop == crop) else panic("a wild field has every crop")
  crossed = crossed_soil(Held { bed }, year, field.start, field)
  for handle in cells_of(5) {
    var plan = copy field.start
    is_planted = plan.plant(Planting.of(99, Bed.of(crop, [handle]), Spot { handle, turns: 0 }))
    expect crossed.has(handle.turned(year.turns, 5))
      == (is_planted and not failures_of(plan, field.ground).is_empty())
  }
}

fn reasons_on(
  name: Str,
  crop: Crop,
  number: Int,
  beds: [Str] = [],
  year: Year = :first,
) -> List<Text> {
  game = game_with(number, beds)
  field = game.entry.field
  soil = cells_of(field.side()).first_where(it => it.name() == name) else panic("it's a patch")
  reasons_if_no_bed_leaves(crop, soil, year, game.plan, field.ground)
    .map(it => "{it.rule.title}: {reason_in_words(it, crop, year, field)}")
}

test "a patch has every reason: the bed before, the bed after, and then its water by year" {
  expect reasons_on("C5", :roots, 6) == [
    "Hungry wheat: the staked wheat at D1 would follow the roots",
    "Marsh rot: too wet on C1 in year 3",
  ]
  expect reasons_on("A4", :roots, 6) == ["Marsh rot: too wet on B1 in year 2"]
  expect reasons_on("C3", :wheat, 6) == ["Hungry wheat: the wheat would follow itself"]
  expect reasons_on("C3", :clover, 6) == [] and reasons_on("D1", :roots, 6) == []

  // In year 2 the wheat has turned to the top right, and the clover to the bottom left.
  beds = ["wheat A1 B1 A2 B2", "clover D3 C4 D4"]
  expect reasons_on("D4", :roots, 5, beds: beds, year: :second) == [
    "Wireworm: the roots would follow the clover at A3",
    "Hungry wheat: the wheat at C1 would follow the roots",
    "Flood water: too wet on D4 in year 2",
  ]
}

test "a patch's reasons are the failures that planting there would add" (
  crop: Crop,
  year: Year,
  seed: u8,
) {
  game = jumble(each(4, 7), seed, 4)
  (side, ground) = (game.plan.side, game.entry.field.ground)
  for handle in cells_of(side) {
    var plan = copy game.plan
    sample = Planting.of(99, Bed.of(crop, [handle]), Spot { handle, turns: 0 })
    _ = plan.plant(sample)
    var before = List<Reason>(), after = List<Reason>(), wet = List<Reason>()
    for mistake in mistakes_among(failures_of(plan, ground), plan) {
      (rule, bed, followed) = (mistake.blame.rule, mistake.blame.bed, mistake.blame.followed)
      match (bed == sample, followed) {
        (true, none) => for it in mistake.failures {
          wet.push(Reason { rule, trouble: :meets_water(it.cell, it.year) })
        }
        (true, some(other)) => before.push(Reason {
          rule,
          trouble: if other == sample { :follows_itself } else { :follows(other) },
        })
        else => if followed == sample { after.push(Reason { rule, trouble: :is_followed_by(bed) }) }
      }
    }

    wet.sort_by(it => if it.trouble is :meets_water(_, wet_year) { wet_year.number } else { 0 })
    expect reasons_if_no_bed_leaves(crop, handle.turned(year.turns, side), year, game.plan, ground)
      == before + after + wet
  }
}

test "a cross's reasons are those against its crop among the beds that the move leaves in place" {
  (side, seed) = (each(4..=7), each(0..4))
  game = jumble(side, seed, beds: each(2, 4))
  field = game.entry.field
  var rng = random.new(seed)
  for number, bed in field.beds {
    if field.is_staked(number) { continue }
    plan = game.plan.without(number)
    for soil in cells_of(side) {
      held = Held { bed: number, turns: rng.below(4), grip: bed.shape[rng.below(bed.shape.size)] }
      year = Year.all[rng.below(4)]
      var next = copy game
      _ = next.put_over(number, aim(held, soil, year, plan, field).spot)
      staying = next.plan.without(number)
      wanted = if plan.crop_on(soil, year) is none {
        reasons_if_no_bed_leaves(bed.crop, soil, year, staying, field.ground)
      } else {
        []
      }

      expect reasons_for_cross(held, soil, year, plan, field) == wanted
    }
  }
}
