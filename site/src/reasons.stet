// Says why a patch is crossed out, beside the field.
import widgets/floating
import ./drag
import ./farm
import ./foresight { reasons_for_cross }
import ./grid { Cell }
import ./hand
import ./seasons
import ./wording { reason_in_words }

// Each rule's title, and what would break it. This is empty if the patch has no cross.
pub fn why_crossed(soil: Cell) -> List<(Text, Text)> {
  held = hand.held else return []
  if not farm.warns { return [] }
  crop = farm.field.beds[held.bed].crop
  reasons_for_cross(held, soil, seasons.year, hand.plan, farm.field)
    .map(reason => (reason.rule.title, reason_in_words(reason, crop, seasons.year, farm.field)))
}

// It floats, so that it moves nothing. A hand would hide it if it were under the field.
pub view Reasons() {
  soil = hand.pointed_at else return
  reasons = why_crossed(soil)

  if reasons.is_empty() { return }

  <floating.Panel
    id="reasons"
    anchor={:element("#fence")}
    placement={floating.Placement {
      side: if drag.is_by_finger { :top } else { :bottom },
      align: :center,
    }}
  >
    <ul aria-label="Why {soil.name()} is crossed out">
      for i, reason in reasons key i { <li><strong>"{reason.0}: "</strong>"{reason.1}."</li> }
    </ul>
  </floating.Panel>
}
