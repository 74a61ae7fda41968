import ../audit

pub view SaveNotice() {
  // This stays behind, to take the keyboard's focus when the button goes.
  <div class="save-notice screen-only" tabindex="-1">
    if audit.shows_unreadable {
      <div class="alert warning" role="alert">
        <p>"Your saved audit couldn't be read, so this one starts empty."</p>
        <button on.click={audit.dismiss_unreadable()}>"Dismiss"</button>
      </div>
    }
  </div>
}
