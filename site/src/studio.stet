// The banners that the person has. Every change is saved in the browser, and can be undone.
import json
import router
import storage
import extra/undo { History }
import widgets/toasts
import ./rules/banner { Banner, Runs, Tissue }
import ./rules/block { Style }
import ./rules/designs { first_garland }
import ./rules/garland { Garland }
import ./rules/outline
import ./rules/planned_blow { AllowedBlow }
import ./rules/salvage { salvage }
import ./rules/sheet { Sheet }
import ./rules/spelling

const most_undo_steps = 200

// Undoing past another tab's change would erase that tab's work.
live saved = storage.slot<Garland?>("garland", none, on.outside_change: @history.clear())
var history = History<Garland>.new(max_steps: most_undo_steps)

// Which banner is chosen is saved too, but that isn't work to lose.
var has_unsaved_work = false

// While its saves fail, a tab hears no other's. This is the string from before the first failed.
var last_shared: Garland? = none

// A save that's damaged is left as it is until the next one, when `saved` sets its text aside.
live saved_text = storage.slot<Text>("garland", "", from_text: as_written)
live salvaged = if @saved.is_unreadable { salvage(@saved_text.value) } else { none }

// Beside a damaged save, a tab may have a whole string, from before the damage or from a change
// that couldn't be saved since. It keeps that, unless it's older and lacks one of the save's
// banners.
live whole: Garland? = match (@saved.value, @salvaged) {
  (some(own), some(found)) if not (@saved.has_failed or own.has_all_of(found.garland)) => none
  else => @saved.value
}

pub live garland = @whole else @salvaged?.garland else first_garland()
pub live tissue = @garland.chosen().tissue
pub live sheet = @garland.chosen().sheet()
pub live sheets = @garland.banners.map(hung => hung.sheet())
pub live sheet_paths = @sheets.map(each_sheet => outline.path_of(each_sheet.paper))
pub live sheet_path = outline.path_of(@sheet.paper)
pub live can_undo = @history.can_undo()
pub live can_redo = @history.can_redo()

fn as_written(text: Str) -> Text? { text }

task meet_damage {
  run while @saved.is_unreadable and @whole is none
  restart on @saved_text.value

  @history.clear()
  notice = match @salvaged?.lost {
    some(0) => return
    some(lost) =>
      "{lost.with_noun("banner", "banners")} couldn't be read. The rest are on your string."
    none => "Your save couldn't be read, so the string has started afresh."
  }

  toasts.show(notice, kind: :warning, duration: 0s)
}

task guard_unsaved_work {
  run while @has_unsaved_work

  await router.ask_before_leaving("Your latest change isn't saved. Leave anyway?")
}

// A tab that was asleep may have missed another's save. A change is then dropped, and this returns
// false, since the change was aimed at a string that's no longer there.
fn save(make_change: fn(edit Garland)) -> ignorable Bool {
  var shown = @garland
  @saved.read_again()
  @saved_text.read_again()
  if @garland != shown {
    toasts.show("Another tab had changed the string. Here it is now, so try that again.")
    return false
  }

  make_change(edit shown)
  if shown != @garland {
    has_work = @has_unsaved_work or shown.banners != @garland.banners
    if not @saved.has_failed { @last_shared = @garland }
    @saved.set(shown)
    @has_unsaved_work = has_work and @saved.has_failed
  }

  true
}

fn change(make_change: fn(edit Garland)) -> ignorable Bool {
  save(it => @history.change(edit it, make_change))
}

pub fn undo() { save(it => @history.undo(edit it)) }
pub fn redo() { save(it => @history.redo(edit it)) }

// Choosing isn't a step to undo.
pub fn choose(id: Int) { save(it => it.choose(id)) }

pub fn set_sheet(cut_sheet: Sheet) -> Bool { change(it => it.set_sheet(cut_sheet)) }
pub fn cut_all(blow: AllowedBlow) -> Bool { change(it => it.cut_all(blow.cut)) }
pub fn set_tissue(color: Tissue) { change(it => it.set_tissue(color)) }
pub fn add(runs: Runs) { change(it => it.add(runs)) }
pub fn move(id: Int, to: Size) { change(it => it.move(id, to)) }

pub fn spell(characters: [Char], style: Style) {
  (needed, free) = (characters.size, @garland.free_places())
  if change(it => spelling.spell(edit it, characters, style)) and needed > free {
    toasts.show(
      "Nothing was added: {needed.with_noun("place is", "places are")} needed on the string, "
        + "and {free.with_noun("is", "are")} free."
    )
  }
}

pub fn take_down(shown: Banner) {
  if would_save_over_other_work() {
    toasts.show("Another tab has saved work that this one lacks, so nothing was taken down.")
    return
  }

  count = @garland.banners.size
  if not change(it => it.take_down(shown)) { return }
  if @garland.banners.size < count {
    toasts.show("The banner is off the string. Undo brings it back.")
  } else {
    toasts.show("The string has changed since you were asked, so nothing was taken down.")
  }
}

fn would_save_over_other_work() -> Bool {
  @saved_text.read_again()
  @saved.has_failed
    and @last_shared is some(known)
    and json.try_decode<Garland>(@saved_text.value) is some(stored)
    and not known.has_all_of(stored)
}
