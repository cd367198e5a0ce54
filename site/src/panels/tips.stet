// What the whistles do, which is shown beside the field, and over it before she goes.
import ../rules/field { Field }

pub view Tips(field: Field) {
  (why_circle, why_lie_down) = if field.is_contest() {
    ("to put her behind them", "to stop her diving in")
  } else {
    ("to teach her balance", "to teach her steadiness")
  }

  <ul class="tips">
    <li>
      <b>"Left and right"</b>
      " send her round the sheep. Send her toward the white ring {why_circle}."
    </li>
    <li>
      <b>"Lie down"</b>
      " when a red ! shows, {why_lie_down}. It also helps her in a standoff."
    </li>
    <li>"The arrow keys whistle too. In silence, she follows her own head."</li>
  </ul>
}
