// The words that float beside the field, where they move nothing. A cross's reasons and a remark
// share one panel, so that neither covers the other.
import widgets/floating
import ./crosses { Reasons }
import ./pointing
import ./remarks { FloatingRemark }

pub view Callouts() {
  if not crosses.shows_reasons and not remarks.is_floating { return }

  // Under the field, a hand would hide the panel, and a remark would hide the shed's beds.
  side: floating.Side = if pointing.is_by_finger or remarks.is_floating { :top } else { :bottom }

  <floating.Panel
    id="callouts"
    anchor={:element("#fence")}
    placement={floating.Placement { side, align: :center }}
  >
    <div class="callouts"><FloatingRemark/><Reasons/></div>
  </floating.Panel>
}
