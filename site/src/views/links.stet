// Everything is addressed by the query, so the page works on a host that only serves files.
import router

// Opens a spot's entry over the present screen, which keeps its place.
pub fn open_spot(id: Str) { router.step(router.with_current_query("?spot={id}")) }

pub view SpotLink(id: Str, children: view(), ...a) {
  fn follow(click: PointerEvent) {
    if click.ctrl or click.meta or click.shift { return }
    click.prevent_default()
    open_spot(id)
  }

  <a href={router.with_current_query("?spot={id}")} on.click={follow(event)} ...>children()</a>
}
