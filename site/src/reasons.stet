// Says why a patch is crossed out, beside the field. A remark that has to float goes there too, so
// that neither covers the other.
import widgets/floating
import ./farm
import ./foresight { reasons_for_cross }
import ./grid { Cell }
import ./hand
import ./pointing
import ./remarks
import ./seasons
import ./wording { reason_in_words }

// Each rule's title, and what would break it. This is empty if the patch has no cross.
pub fn why_crossed(soil: Cell) -> List<(Text, Text)> {
  held = hand.held else return []
  if not farm.warns { return [] }
  crop = farm.field.beds[held.bed].crop
  reasons_for_cross(held, soil, seasons.year, hand.plan, farm.field)
    .map(reason => (reason.rule.title, reason_in_words(reason, crop, seasons.year, farm.field)))
}

// It floats, so that it moves nothing. A hand would hide it if it were under the field, and a
// remark would hide the shed's beds.
pub view Reasons() {
  reasons = if pointing.pointed_at is some(soil) { why_crossed(soil) } else { [] }

  if reasons.is_empty() and remarks.floated is none { return }

  <floating.Panel
    id="field-notes"
    anchor={:element("#fence")}
    placement={floating.Placement {
      side: if pointing.is_by_finger or remarks.floated is not none { :top } else { :bottom },
      align: :center,
    }}
  >
    <div class="notes">
      // A screen reader has already heard this from the shed.
      if remarks.floated is some(remark) {
        <p id="remark" class.is-refusal={remark.is_refusal} aria-hidden="true">{remark.text}</p>
      }
      if pointing.pointed_at is some(soil) and not reasons.is_empty() {
        <ul id="reasons" aria-label="Why {soil.name()} is crossed out">
          for i, reason in reasons key i { <li><strong>"{reason.0}: "</strong>"{reason.1}."</li> }
        </ul>
      }
    </div>
  </floating.Panel>
}
