// Makes the cut that has been previewed, in the banner on the bench or in them all.
import widgets/toasts
import ./falling
import ./motion
import ./others
import ./preview
import ./studio
import ./warning

pub live can_cut =
  preview.is_over_paper or (others.are_cut_too and preview.cut.meets_any(studio.sheets))

// A blow has been held back, and the person is still being asked to look and cut again.
pub live is_held_back = ask_to_look.running

// `at` is when the person struck, which on a busy page can be well before now.
pub fn strike(at: F64) {
  if not @can_cut { return }
  (chips, dropped) = (preview.outcome.chips, preview.pieces)
  is_made = if others.are_cut_too { strike_all(at) } else { studio.set_sheet(preview.outcome.kept) }
  if not is_made { return }
  ask_to_look.stop()
  falling.release(chips, dropped, studio.tissue)
}

// No paper drops before the preview has shown it, so a blow that comes too soon only shows it.
fn strike_all(at: F64) -> Bool {
  motion.come_to_rest()  // Or the others' warning would still be waiting to show.
  allowed = others.planned.allow(warning.seen(), at) else {
    ask_to_look()
    warning.bring_into_view()
    return false
  }

  studio.cut_all(allowed)
}

// Only a toast that has a button can be taken away early, which stopping this does.
action ask_to_look() {
  restart if running

  _ = await toasts.show_with_button(
    "Nothing was cut yet, since paper would drop from other banners. Look, and cut again.",
    "",
    kind: :warning,
    duration: 5s,
  )
}
