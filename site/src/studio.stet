// The banners that the person has, and the commands that change them. Every change can be undone,
// and saving.stet keeps it in the browser.
import extra/undo { History }
import widgets/toasts
import ./rules/banner { Banner, Runs, Tissue }
import ./rules/block { Style }
import ./rules/garland { Garland }
import ./rules/outline
import ./rules/planned_blow { AllowedBlow }
import ./rules/sheet { Sheet }
import ./rules/spelling
import ./saving

const most_undo_steps = 200

var history = History<Garland>.new(max_steps: most_undo_steps)

// Undoing past another tab's change would erase that tab's work.
live saved = saving.saved_string(on.replaced: @history.clear())

pub live garland = @saved.garland
pub live tissue = @garland.chosen().tissue
pub live sheet = @garland.chosen().sheet()
pub live sheets = @garland.banners.map(hung => hung.sheet())
pub live sheet_paths = @sheets.map(each_sheet => outline.path_of(each_sheet.paper))
pub live sheet_path = outline.path_of(@sheet.paper)
pub live can_undo = @history.can_undo()
pub live can_redo = @history.can_redo()

// One step to undo. This is false if the change was dropped, because the tab was behind another.
fn change(make_change: fn(edit Garland)) -> ignorable Bool {
  @saved.change(it => @history.change(edit it, make_change))
}

pub fn undo() { @saved.change(it => @history.undo(edit it)) }
pub fn redo() { @saved.change(it => @history.redo(edit it)) }

// Choosing isn't a step to undo.
pub fn choose(id: Int) { @saved.change(it => it.choose(id)) }

pub fn set_sheet(cut_sheet: Sheet) -> Bool { change(it => it.set_sheet(cut_sheet)) }
pub fn cut_all(blow: AllowedBlow) -> Bool { change(it => it.cut_all(blow.cut)) }
pub fn set_tissue(color: Tissue) { change(it => it.set_tissue(color)) }
pub fn add(runs: Runs) { change(it => it.add(runs)) }
pub fn move(id: Int, to: Size) { change(it => it.move(id, to)) }

pub fn spell(characters: [Char], style: Style) {
  (needed, free) = (characters.size, @garland.free_places())
  if change(it => spelling.spell(edit it, characters, style)) and needed > free {
    toasts.show(
      "Nothing was added: {needed.with_noun("place is", "places are")} needed on the string, "
        + "and {free.with_noun("is", "are")} free."
    )
  }
}

pub fn take_down(shown: Banner) {
  if @saved.would_save_over_other_work() {
    toasts.show("Another tab has saved work that this one lacks, so nothing was taken down.")
    return
  }

  count = @garland.banners.size
  if not change(it => it.take_down(shown)) { return }
  if @garland.banners.size < count {
    toasts.show("The banner is off the string. Undo brings it back.")
  } else {
    toasts.show("The string has changed since you were asked, so nothing was taken down.")
  }
}
