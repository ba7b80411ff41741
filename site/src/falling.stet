// Times the fall of the scraps after a cut.
import ./draw/scraps { Scrap, fall_seconds, scraps_of }
import ./rules/banner { Tissue }
import ./rules/grid { Cell, Mask }

pub data Fall { freed: List<Scrap>, tissue: Tissue, seconds: F64 }

pub var fall: Fall? = none

pub action release(chips: Mask, pieces: List<List<Cell>>, tissue: Tissue) {
  restart if running

  @fall = none
  if Window.matches_media("(prefers-reduced-motion: reduce)") { return }
  freed = scraps_of(chips, pieces)
  @fall = Fall { freed, tissue, seconds: 0.0 }
  began = await Window.next_frame()
  loop {
    seconds = (await Window.next_frame() - began) / 1000.0
    if seconds > fall_seconds { break }
    @fall = Fall { freed, tissue, seconds }
  }

  @fall = none
}
