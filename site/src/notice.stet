// The notice that work couldn't be saved. It's a toast, since a storage slot's own notice never
// comes back once it's been dismissed.
import widgets/toasts

pub live is_showing = show.running

pub action show() {
  skip if running

  words = "Your changes couldn't be saved on this device."
  _ = await toasts.show_with_button(words, "Dismiss", duration: 0s)
}

pub fn hide() { show.stop() }
