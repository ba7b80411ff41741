// A banner as it's saved: its color, and its paper in a compact form.
import json { Json }
import ./grid { Cell, Mask, cell_count }
import ./sheet { Cut, Sheet, hanging_edge }
import ./trails

pub table Tissue | label: Str | color: Literal {
  pink           | "Pink"     | "#ff3d9a"
  orange         | "Orange"   | "#ff8a2b"
  yellow         | "Yellow"   | "#ffd23f"
  green          | "Green"    | "#4fd163"
  blue           | "Blue"     | "#22c3e6"
  purple         | "Purple"   | "#b57bff"
}

// The lengths of stretches of cells in reading order, which are paper and hole by turns.
pub type Runs = List<u32> where it.sum(run => Int(run)) == cell_count

// The runs are frozen so that the steps of Undo can share them.
pub data Banner is Json { key id: Int, tissue: Tissue, runs: Frozen<Runs> }

spec fn length_of(runs: [u32]) -> Int { runs.sum(run => Int(run)) }

// What runs mean: a cell is paper if it falls in the first of them, or the third, and so on.
pub spec fn has_paper_at(runs: [u32], cell: Cell) -> Bool {
  if runs.is_empty() { return false }
  earlier = runs[..runs.size - 1]
  if cell < length_of(earlier) { has_paper_at(earlier, cell) } else { runs.size % 2 == 1 }
}

pub fn Banner.sheet(self) -> Sheet { Sheet(from_runs(@runs.value)) }

pub spec fn Banner.looks_like(self, other: Banner) -> Bool {
  @tissue == other.tissue and @runs == other.runs
}

// A sheet that's saved in a banner comes back the same, cell for cell.
pub proof fn sheet_comes_back(saved: Sheet, banner: Banner) {
  require every cell: Cell {
    has_paper_at(banner.runs.value, cell) == saved.paper.has(cell)
  }

  claim every cell: Cell { banner.sheet().paper.has(cell) == saved.paper.has(cell) }

  trails.trails_carry_over(saved.paper, from_runs(banner.runs.value), hanging_edge)
}

// This is `before` with the cut made in it, or just as it was if the blade met none of its paper.
pub spec fn Banner.is_cut_from(self, before: Banner, cut: Cut) -> Bool {
  @id == before.id
    and @tissue == before.tissue
    and (cut.meets(before.sheet()) or self == before)
    and every cell: Cell {
      @sheet().paper.has(cell) == before.sheet().outcome_of(cut).kept.paper.has(cell)
    }
}

pub fn Banner.after(self, cut: Cut) -> Banner {
  claim result.is_cut_from(self, cut)

  before = @sheet()
  if not cut.meets_any([before]) {
    // Paper that the blade misses hangs by the same trails as it did.
    prove every cell: Cell { before.pierced(cut).has(cell) == before.paper.has(cell) } by {
      prove not before.outcome_of(cut).chips.has(cell)
    }

    proof trails.trails_carry_over(before.paper, before.pierced(cut), hanging_edge)
    return self
  }

  kept = before.outcome_of(cut).kept
  struck = Banner { ..self, runs: Frozen.of(to_runs(kept.paper)) }
  proof sheet_comes_back(kept, struck)
  struck
}

pub fn to_runs(paper: Mask) -> Runs {
  claim never panics
  claim every cell: Cell { has_paper_at(result, cell) == paper.has(cell) }

  var runs: List<u32> = [0]
  for cell in 0..cell_count {
    invariant runs.size > 0 and length_of(runs) == cell
    invariant every done in 0..cell { has_paper_at(runs, done) == paper.has(done) }

    if paper.has(cell) != (runs.size % 2 == 1) { runs.push(0) }
    runs[runs.size - 1] += 1
  }

  runs
}

fn from_runs(runs: Runs) -> Mask {
  claim never panics
  claim every cell: Cell { result.has(cell) == has_paper_at(runs, cell) }

  var paper = Mask.empty(), start = 0
  for i, run in runs {
    invariant start == length_of(runs[..i])
    invariant every cell: Cell {
      paper.has(cell) == (cell < start and has_paper_at(runs[..i], cell))
    }

    if i % 2 == 0 {
      for cell in start..start + run { paper.add(cell) }
    }

    start += run
  }

  paper
}
