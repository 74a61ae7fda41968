import icons { Icon }
import widgets/toasts

pub const illustrative_mark = "Illustrative wording. Check it against what you saw."

pub view CopyButton(label: Str, text: Text) {
  fn copy_text() {
    if await Clipboard.write("{illustrative_mark}\n{text}") {
      toasts.show("Copied.", kind: :success)
    } else {
      toasts.show("This browser wouldn't copy it.", kind: :error)
    }
  }

  <button class="screen-only" on.click={await copy_text()}>
    <Icon name={icons.copy_icon}/>{label}
  </button>
}
