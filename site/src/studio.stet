// The banners that the person has. Every change is saved in the browser, and can be undone.
import storage
import extra/undo { History }
import ./rules/banner { Runs, Tissue }
import ./rules/designs { first_garland }
import ./rules/garland { Garland }
import ./rules/outline
import ./rules/sheet { Sheet }

const most_undo_steps = 200

// Undoing past another tab's change would erase that tab's work.
live saved = storage.slot<Garland?>("garland", none, on.outside_change: @history.clear())
var history = History<Garland>.new(max_steps: most_undo_steps)

pub live garland = @saved.value else first_garland()
pub live tissue = @garland.chosen().tissue
pub live sheet = @garland.chosen().sheet()
pub live sheet_path = outline.path_of(@sheet.paper)
pub live can_undo = @history.can_undo()
pub live can_redo = @history.can_redo()

fn change(make_change: fn(edit Garland)) {
  var changed = @garland
  @history.change(edit changed, make_change)
  @saved.set(changed)
}

pub fn undo() {
  var earlier = @garland
  if @history.undo(edit earlier) { @saved.set(earlier) }
}

pub fn redo() {
  var later = @garland
  if @history.redo(edit later) { @saved.set(later) }
}

// Choosing isn't a step to undo.
pub fn choose(id: Int) {
  var changed = @garland
  changed.choose(id)
  @saved.set(changed)
}

pub fn set_sheet(cut_sheet: Sheet) { change(it => it.set_sheet(cut_sheet)) }
pub fn set_tissue(color: Tissue) { change(it => it.set_tissue(color)) }
pub fn add(runs: Runs) { change(it => it.add(runs)) }
pub fn remove_chosen() { change(it => it.remove_chosen()) }
pub fn move(id: Int, to: Size) { change(it => it.move(id, to)) }
