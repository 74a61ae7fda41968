import ../audit

pub view SaveNotice() {
  if audit.shows_unreadable {
    <div class="save-notice alert warning screen-only" role="alert">
      <p>"Your saved audit couldn't be read, so this one starts empty."</p>
      <button on.click={audit.dismiss_unreadable()}>"Dismiss"</button>
    </div>
  }
}
