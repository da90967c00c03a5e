// Says why a patch is crossed out.
import ./farm
import ./foresight { reasons_for_cross }
import ./grid { Cell }
import ./hand
import ./pointing
import ./remarks { Cover }
import ./seasons
import ./wording { reason_in_words }

live pointed_reasons = if pointing.pointed_at is some(soil) { why_crossed(soil) } else { [] }

pub live has_any = not @pointed_reasons.is_empty()

// Each rule's title, and what would break it. This is empty if the patch has no cross.
pub fn why_crossed(soil: Cell) -> List<(Text, Text)> {
  held = hand.held else return []
  if not farm.warns { return [] }
  crop = farm.field.beds[held.bed].crop
  reasons_for_cross(held, soil, seasons.year, hand.plan, farm.field)
    .map(reason => (reason.rule.title, reason_in_words(reason, crop, seasons.year, farm.field)))
}

pub view Reasons() {
  if pointing.pointed_at is some(soil) and @has_any {
    <ul
      id="reasons"
      class="callout"
      aria-label="Why {soil.name()} is crossed out"
      data-cover={Cover.reasons.name}
    >
      for i, reason in @pointed_reasons key i {
        <li><strong>"{reason.0}: "</strong>"{reason.1}."</li>
      }
    </ul>
  }
}
