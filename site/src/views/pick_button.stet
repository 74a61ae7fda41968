import icons { Icon }
import ../audit
import ../rules/machine { Spot }

pub view PickButton(spot: Spot) {
  is_picked = audit.is_picked(spot)

  <button
    class="pick screen-only"
    aria-label="Pick {spot.title}"
    aria-pressed={is_picked}
    on.click={if is_picked { audit.drop(spot) } else { audit.pick([spot]) }}
  >
    if is_picked { <Icon name={icons.check}/>"Picked" } else { <Icon name={icons.plus}/>"Pick" }
  </button>
}
