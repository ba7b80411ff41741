// Times how long the warning of what would drop from the other banners has been on the screen.
import browser
import widgets/toasts
import ./aim
import ./others
import ./rules/outlook { Sighting }
import ./studio

pub var sighting: Sighting? = none

task watch {
  restart on others.are_waiting, aim.cuts_all, aim.cut, studio.garland

  @sighting = none
  if others.losses.is_empty() { return }

  // What's drawn in one frame is only known to be on the screen at the next.
  for _ in 0..2 { _ = await Window.next_frame() }
  @sighting = Sighting { string: studio.garland, cut: aim.cut, since: window.performance.now() }
}

// Only a toast that has a button can be taken away early, which stopping this does.
pub action ask_to_look() {
  restart if running

  _ = await toasts.show_with_button(
    "Nothing was cut yet, since paper would drop from other banners. Look, and cut again.",
    "",
    kind: :warning,
    duration: 5s,
  )
}
