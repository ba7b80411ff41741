// A banner as it's saved: its color, and its paper in a compact form.
import json { Json }
import ./grid { Mask, cell_count }
import ./sheet { Sheet }

pub table Tissue | label: Str | color: Literal {
  pink           | "Pink"     | "#ff3d9a"
  orange         | "Orange"   | "#ff8a2b"
  yellow         | "Yellow"   | "#ffd23f"
  green          | "Green"    | "#4fd163"
  blue           | "Blue"     | "#22c3e6"
  purple         | "Purple"   | "#b57bff"
}

// The lengths of stretches of cells in reading order, which are paper and hole by turns.
pub type Runs = List<u32> where it.sum(run => Int(run)) == cell_count

// The runs are frozen so that the steps of Undo can share them.
pub data Banner is Json { key id: Int, tissue: Tissue, runs: Frozen<Runs> }

pub fn Banner.sheet(self) -> Sheet { Sheet(from_runs(@runs.value)) }

pub fn to_runs(paper: Mask) -> Runs {
  var runs: List<u32> = [0]
  for cell in 0..cell_count {
    if paper.has(cell) != (runs.size % 2 == 1) { runs.push(0) }
    runs[runs.size - 1] += 1
  }

  runs
}

fn from_runs(runs: Runs) -> Mask {
  var paper = Mask.empty(), start = 0
  for i, run in runs {
    if i % 2 == 0 {
      for cell in start..start + run { paper.add(cell) }
    }

    start += run
  }

  paper
}
