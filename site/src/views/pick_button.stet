import icons { Icon }
import widgets/dialog
import ../audit
import ../rules/machine { Spot }

// This asks first if a finding would go with the pick.
pub fn drop_pick(spot: Spot) {
  if audit.unpick(spot) { return }
  is_sure = await dialog.confirm(
    "Drop this spot and its finding?",
    detail: "You've recorded a finding for “{spot.title}”. It will leave your report too.",
    accept: "Drop both",
    is_destructive: true,
  )
  if is_sure { audit.drop(spot) }
}

pub view PickButton(spot: Spot) {
  is_picked = audit.is_picked(spot)

  <button
    class="pick screen-only"
    aria-label="Pick {spot.title}"
    aria-pressed={is_picked}
    on.click={if is_picked { await drop_pick(spot) } else { audit.pick([spot]) }}
  >
    if is_picked { <Icon name={icons.check}/>"Picked" } else { <Icon name={icons.plus}/>"Pick" }
  </button>
}
