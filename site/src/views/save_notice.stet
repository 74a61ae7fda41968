// Tells her that her save couldn't be read, until she dismisses that or a change of hers is saved.
import ../saving/store

var is_dismissed = false

// If a later save is damaged too, she's told again.
task forget_dismissal {
  run while not store.is_unreadable

  @is_dismissed = false
}

pub view SaveNotice() {
  // This stays behind, to take the keyboard's focus when the button goes.
  <div class="save-notice screen-only" tabindex="-1">
    if store.is_unreadable and not @is_dismissed {
      <div class="alert warning" role="alert">
        <p>"Your saved audit couldn't be read, so this one starts empty."</p>
        <button on.click={@is_dismissed = true}>"Dismiss"</button>
      </div>
    }
  </div>
}
