// The mistakes that the player may know of, and the one that they've chosen to look at.
import ./hand
import ./mistakes { Blame, mistakes_among }
import ./reaping

// A mistake gains failures as the seasons play, so it's known by its blame alone.
var chosen_blame: Blame? = none

pub live listed = mistakes_among(reaping.known_failures, hand.plan)
pub live chosen = @listed.first_where(mistake => mistake.blame == @chosen_blame)

// Whatever lifts or moves its beds has to let it go.
tested claim if @chosen_blame is some(blame) { hand.plan.plantings.has(blame.bed) }

pub fn toggle(blame: Blame) {
  @chosen_blame = if @chosen_blame == blame { none } else { blame }
}

pub fn let_go() { @chosen_blame = none }
