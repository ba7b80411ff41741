// The banners on the string, one of which is chosen to work on.
import json { Json }
import ./banner { Banner, Runs, Tissue }
import ./grid { Cell }
import ./sheet { Cut, Sheet }

pub const most_banners = 12

pub type Garland { pub readonly banners: List<Banner>, pub readonly chosen_at: Int }
  claim 0 <= @chosen_at < @banners.size <= most_banners
  // allow(slow-guard): there are at most twelve banners
  claim every later in 0..@banners.size {
    every earlier in 0..later { @banners[earlier].id != @banners[later].id }
  }

pub Garland is Json

pub fn Garland.new(tissue: Tissue, take runs: Runs) -> Garland {
  Garland { banners: [Banner { id: 0, tissue, runs: Frozen.of(runs) }], chosen_at: 0 }
}

// A banner whose id is already taken gets another.
pub fn Garland.of(given: [Banner], chosen_at: Int) -> Garland {
  require 0 <= chosen_at < given.size <= most_banners
  claim result.chosen_at == chosen_at and result.banners.size == given.size
  claim every i, hung in result.banners { hung.looks_like(given[i]) }

  var banners = List<Banner>()
  for next in given {
    is_taken = banners.any(other => other.id == next.id)
    banners.push(Banner { ..next, id: if is_taken { unused_id(banners) } else { next.id } })
  }

  Garland { banners, chosen_at }
}

pub fn Garland.chosen(self) -> Banner { @banners[@chosen_at] }
pub fn Garland.is_full(self) -> Bool { @banners.size == most_banners }

pub fn Garland.free_places(self) -> Int { most_banners - @banners.size }

pub fn Garland.has_all_of(self, other: Garland) -> Bool {
  other.banners.all(hung => @banners.has(hung))
}

pub fn Garland.choose(edit self, id: Int) {
  claim @banners == old @banners
  claim if @banners.any(hung => hung.id == id) { @chosen().id == id } else { self == old self }

  @chosen_at = @banners.find_where(other => other.id == id) else return
}

// Hangs a banner after the chosen one, in the color that there's least of, and chooses it.
pub fn Garland.add(edit self, take runs: Runs) {
  claim if old @is_full() {
    self == old self
  } else {
    @chosen_at == old @chosen_at + 1
      and @chosen().runs.value == old runs
      and @banners.without(@chosen_at) == old @banners
  }

  if @is_full() { return }
  added = Banner { id: unused_id(@banners), tissue: rarest_tissue(@banners), runs: Frozen.of(runs) }
  @chosen_at += 1
  @banners.insert(@chosen_at, added)
}

// `count` banners have been hung right after the chosen one, and the first of them is chosen. The
// others are as they were, in their order.
pub spec fn adds_after_chosen(before: Garland, after: Garland, count: Int) -> Bool {
  after.chosen_at == before.chosen_at + 1
    and after.banners.size == before.banners.size + count
    and every i, hung in before.banners {
      after.banners[if i <= before.chosen_at { i } else { i + count }] == hung
    }
}

// Hangs them all, or none if they don't fit. The string repeats as it's shown, so the first banner
// counts as the last one's neighbor.
pub fn Garland.add_all(edit self, papers: [Runs]) {
  claim if papers.is_empty() or old @banners.size + papers.size > 12 {
    self == old self
  } else {
    adds_after_chosen(old self, self, papers.size) and every i, runs in papers {
      @banners[@chosen_at + i].runs.value == runs and @stands_out(@chosen_at + i)
    }
  }

  if papers.is_empty() or papers.size > @free_places() { return }
  first = @chosen_at + 1
  var banners = @banners
  for i, runs in papers {
    at = first + i
    (left, right) = (banners[at - 1], banners[if at == banners.size { 0 } else { at }])
    tissue = rarest_tissue_but(banners, left.tissue, right.tissue)
    banners.insert(at, Banner { id: unused_id(banners), tissue, runs: Frozen.of(runs) })
  }

  self = Garland { banners, chosen_at: first }
}

// The banner in this place, which isn't the first, has neither neighbor's color.
pub spec fn Garland.stands_out(self, at: Int) -> Bool {
  0 < at < @banners.size
    and @banners[at].tissue != @banners[at - 1].tissue
    and @banners[at].tissue != @banners[if at == @banners.size - 1 { 0 } else { at + 1 }].tissue
}

fn unused_id(banners: [Banner]) -> Int {
  var id = 0
  while banners.any(other => other.id == id) { id += 1 }
  id
}

fn rarest_tissue(banners: [Banner]) -> Tissue {
  Tissue.all.sorted_by(tissue => banners.count(other => other.tissue == tissue))[0]
}

fn rarest_tissue_but(banners: [Banner], left: Tissue, right: Tissue) -> Tissue {
  claim result != left and result != right

  allowed = Tissue.all.filter(tissue => tissue != left and tissue != right)
  allowed.sorted_by(tissue => banners.count(other => other.tissue == tissue))[0]
}

// An id can be used again, so the banner has to hang just as it was shown. The last banner stays,
// so that there's always one to work on.
pub fn Garland.take_down(edit self, shown: Banner) {
  claim if old @banners.size > 1 and old @banners.has(shown) {
    every at, hung in old @banners {
      if hung == shown { @banners == (old @banners).without(at) }
    }
  } else {
    self == old self
  }

  // No other banner is lost, or leaves the bench.
  claim every hung in old @banners { hung == shown or @banners.has(hung) }
  claim old @chosen() == shown or @chosen() == old @chosen()

  if @banners.size == 1 { return }
  place = @banners.find(shown) else return
  _ = @banners.remove(place)
  if place <= @chosen_at { @chosen_at = max(@chosen_at - 1, 0) }
}

// The same banner stays chosen, wherever that leaves it.
pub fn Garland.move(edit self, id: Int, to: Size) {
  claim is_permutation(@banners, old @banners)
  claim @chosen() == old @chosen()
  claim every from, hung in old @banners {
    if hung.id == id {
      @banners[min(to, @banners.size - 1)] == hung
        and @banners.without(min(to, @banners.size - 1)) == (old @banners).without(from)
    }
  }

  from = @banners.find_where(other => other.id == id) else return
  chosen_id = @chosen().id
  moved = @banners.remove(from)
  @banners.insert(min(to, @banners.size), moved)
  @choose(chosen_id)
}

// The chosen banner has become this one, and all else is as it was.
pub spec fn changes_only_chosen(before: Garland, after: Garland, changed: Banner) -> Bool {
  after.chosen_at == before.chosen_at
    and after.banners == before.banners.with_item_at(before.chosen_at, changed)
}

pub fn Garland.set_tissue(edit self, tissue: Tissue) {
  claim changes_only_chosen(old self, self, Banner { ..old @chosen(), tissue })

  @banners[@chosen_at].tissue = tissue
}

pub fn Garland.set_sheet(edit self, cut_sheet: Sheet) {
  claim every cell: Cell {
    @chosen().sheet().paper.has(cell) == cut_sheet.paper.has(cell)
  }

  claim changes_only_chosen(old self, self, Banner { ..old @chosen(), runs: @chosen().runs })

  @banners[@chosen_at].runs = Frozen.of(banner.to_runs(cut_sheet.paper))
  proof banner.sheet_comes_back(cut_sheet, @chosen())
}

// One blow through the whole stack.
pub fn Garland.cut_all(edit self, cut: Cut) {
  claim @chosen_at == old @chosen_at and @banners.size == old @banners.size
  claim every i, hung in old @banners { @banners[i].is_cut_from(hung, cut) }

  // A blow that meets no paper is no change, and so no step to undo.
  claim if old @banners.all(hung => not cut.meets(hung.sheet())) { self == old self }

  @banners = @banners.map(hung => hung.after(cut))
}
