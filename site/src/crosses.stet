// A cross on each patch where the crop in hand would cost a harvest, and the reasons that it gives.
import ./aim { Held }
import ./farm
import ./foresight { crossed_soil, reasons_for_cross }
import ./grid { Cell }
import ./hand
import ./outline { to_middle_of }
import ./pointing
import ./remarks { Cover }
import ./seasons
import ./wording { reason_in_words }

// The bed that the crosses are about. With "Warn me" off, there are no crosses and no reasons.
live warned_about: Held? = if farm.warns { hand.held } else { none }

live pointed_reasons = if pointing.pointed_at is some(soil) { cross_in_words(soil) } else { [] }

pub live shows_reasons = not @pointed_reasons.is_empty()

// Each rule's title, and what would break it. This is empty if the patch has no cross.
pub fn cross_in_words(soil: Cell) -> List<(Text, Text)> {
  held = @warned_about else return []
  crop = farm.field.beds[held.bed].crop
  reasons_for_cross(held, soil, seasons.year, hand.plan, farm.field)
    .map(reason => (reason.rule.title, reason_in_words(reason, crop, seasons.year, farm.field)))
}

pub view Crosses() {
  held = @warned_about else return

  for soil in crossed_soil(held, seasons.year, hand.plan, farm.field) key soil.name() {
    <g class="cross" data-patch={soil.name()} transform={to_middle_of(soil)}>
      <circle r="9"/>
      <path d="M-3.5 -3.5l7 7m0 -7l-7 7"/>
    </g>
  }
}

// Those of the cross that's being pointed at.
pub view Reasons() {
  if pointing.pointed_at is some(soil) and @shows_reasons {
    <ul
      id="reasons"
      class="callout"
      aria-label="Why {soil.name()} is crossed out"
      data-cover={Cover.reasons.name}
    >
      for i, reason in @pointed_reasons key i {
        <li><strong>"{reason.0}: "</strong>"{reason.1}."</li>
      }
    </ul>
  }
}
