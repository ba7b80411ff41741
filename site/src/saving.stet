// Keeps the string in the browser, where other tabs can change it, a save can fail, and its text
// can be damaged. studio.stet has the commands that change it.
import json
import router
import storage
import widgets/toasts
import ./rules/designs { first_garland }
import ./rules/garland { Garland }
import ./rules/salvage { Salvage, salvage }

// Where the string that's shown comes from.
type Source = whole(Garland) | salvaged(Salvage) | first_visit

// `own` is the last whole string that this tab read or made, and `found` is what can be read of a
// save that's damaged. The first of these that applies wins.
fn source_of(own: Garland?, found: Salvage?, has_save_failed: Bool) -> Source {
  match (own, found) {
    // The save is sound, or else nothing in it can be read.
    (some(string), none) => :whole(string)

    // This tab has a change that's newer than the damaged save.
    (some(string), some(_)) if has_save_failed => :whole(string)

    // Its string is from before the damage, and lacks none of the banners that are left.
    (some(string), some(rest)) if string.has_all_of(rest.garland) => :whole(string)

    (_, some(rest)) => :salvaged(rest)
    (none, none) => :first_visit
  }
}

fn as_written(text: Str) -> Text? { text }

// `on.replaced` is told when another tab's save, or a damaged one, takes the place of this tab's.
pub helper saved_string(on.replaced) {
  live slot = storage.slot<Garland?>("garland", none, on.outside_change: on.replaced())

  // A save that's damaged is left as it is until the next one, when `slot` sets its text aside.
  live text = storage.slot<Text>("garland", "", from_text: as_written)
  live found = if @slot.is_unreadable { salvage(@text.value) } else { none }
  live source = source_of(@slot.value, @found, @slot.has_failed)

  pub live garland = match @source {
    :whole(string) => string
    :salvaged(rest) => rest.garland
    :first_visit => first_garland()
  }

  // Which banner is chosen is saved too, but that isn't work to lose.
  var has_unsaved_work = false

  // While its saves fail, a tab hears no other's. This is the string from before the first failed.
  var last_shared: Garland? = none

  task meet_damage {
    run while @slot.is_unreadable and @source is not :whole(_)
    restart on @text.value

    on.replaced()
    notice = match @found?.lost {
      some(0) => return
      some(lost) =>
        "{lost.with_noun("banner", "banners")} couldn't be read. The rest are on your string."
      none => "Your save couldn't be read, so the string has started afresh."
    }

    toasts.show(notice, kind: :warning, duration: 0s)
  }

  task guard_unsaved_work {
    run while @has_unsaved_work

    await router.ask_before_leaving("Your latest change isn't saved. Leave anyway?")
  }

  // A tab that was asleep may have missed another's save. A change is then dropped, and this
  // returns false, since the change was aimed at a string that's no longer there.
  pub fn change(make_change: fn(edit Garland)) -> ignorable Bool {
    var shown = @garland
    @slot.read_again()
    @text.read_again()
    if @garland != shown {
      toasts.show("Another tab had changed the string. Here it is now, so try that again.")
      return false
    }

    make_change(edit shown)
    if shown != @garland {
      has_work = @has_unsaved_work or shown.banners != @garland.banners
      if not @slot.has_failed { @last_shared = @garland }
      @slot.set(shown)
      @has_unsaved_work = has_work and @slot.has_failed
    }

    true
  }

  pub fn would_save_over_other_work() -> Bool {
    @text.read_again()
    @slot.has_failed
      and @last_shared is some(known)
      and json.try_decode<Garland>(@text.value) is some(stored)
      and not known.has_all_of(stored)
  }
}
