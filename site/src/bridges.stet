// The bridges that have been left in the cut that's being lined up. They stay after it's made, so
// that a second blow doesn't cut through them, and go when the aim changes.
import ./rules/bridge { Bridge }
import ./rules/grid { Cell }
import ./studio

// The places on the packet that the blade skips.
pub var gaps = List<Cell>()
pub live are_any_left = not @gaps.is_empty()

pub fn leave(offers: [Bridge]) { @gaps += offers.flat_map(offer => offer.gap) }
pub fn restore(earlier: [Cell]) { @gaps = earlier }
pub fn clear() { @gaps = [] }

// A bridge is left for a piece of one banner, and on another it would only be a break in the cut.
task clear_for_next_banner {
  restart on studio.garland.chosen().id

  clear()
}
