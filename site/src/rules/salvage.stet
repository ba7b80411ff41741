// Reads what it can of a saved string that's damaged.
import json { Json, RawJson }
import ./banner { Banner, Runs, Tissue }
import ./garland { Garland, most_banners }

pub data Salvage { garland: Garland, lost: Int }

// A RawJson takes any value, so damage to one part doesn't stop the others being read.
data LooseGarland is Json { banners: List<RawJson>, chosen_at: RawJson? }
data LooseBanner is Json { id: RawJson?, tissue: Tissue, runs: Frozen<Runs> }

// Gives none if no banner can be read.
pub fn salvage(text: Str) -> Salvage? {
  saved = try json.try_decode<LooseGarland>(text)
  found = saved.banners.map(read_banner)
  rehung = try rehang(found, int_of(saved.chosen_at) else 0)
  Salvage { garland: rehung, lost: found.size - rehung.banners.size }
}

// Any id will do for one that can't be read, since `Garland.of` keeps them apart.
fn read_banner(raw: RawJson) -> Banner? {
  saved = try json.try_decode<LooseBanner>(raw.text())
  Banner { id: int_of(saved.id) else 0, tissue: saved.tissue, runs: saved.runs }
}

fn int_of(raw: RawJson?) -> Int? { json.try_decode<Int>((try raw).text()) }

// `found` has a none for each banner that couldn't be read, and `chosen_at` counts those too.
fn rehang(found: [Banner?], chosen_at: Int) -> Garland? {
  claim (result is none) == found.all(entry => entry is none)
  claim if result is some(rehung) {
    rehung.banners.size == min(count_read(found), most_banners) and every i, entry in found {
      if entry is some(saved) and count_read(found[..i]) < most_banners {
        rehung.banners[count_read(found[..i])].looks_like(saved)
      }
    }
  }

  claim if result is some(rehung) {
    rehung.chosen_at == if is_rehung(found, chosen_at) { count_read(found[..chosen_at]) } else { 0 }
  }

  var kept = List<Banner>(), kept_chosen_at = 0
  for i, entry in found {
    if entry is some(saved) and kept.size < most_banners {
      if i == chosen_at { kept_chosen_at = kept.size }
      kept.push(saved)
    }
  }

  if kept.is_empty() { none } else { Garland.of(kept, kept_chosen_at) }
}

spec fn count_read(found: [Banner?]) -> Int { found.count(entry => entry is not none) }

spec fn is_rehung(found: [Banner?], at: Int) -> Bool {
  0 <= at < found.size and found[at] is not none and count_read(found[..at]) < most_banners
}
