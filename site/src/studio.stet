// The banners that the person has.
import ./rules/designs
import ./rules/outline
import ./rules/sheet { Sheet }

pub var garland = designs.first_garland()

pub fn choose(id: Int) { @garland.choose(id) }

pub live tissue = @garland.chosen().tissue
pub live sheet = @garland.chosen().sheet()
pub live sheet_path = outline.path_of(@sheet.paper)

pub fn set_sheet(cut_sheet: Sheet) { @garland.set_sheet(cut_sheet) }
