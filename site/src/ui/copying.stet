// Copies text, and says whether that worked.
import widgets/toasts

pub fn copy_as(format: Str, text: Str) {
  if await Clipboard.write(text) {
    toasts.show("Copied as {format}.", kind: :success)
  } else {
    toasts.show("This browser wouldn't copy it.", kind: :error)
  }
}
