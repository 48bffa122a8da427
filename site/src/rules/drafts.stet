// The unfinished splice on each word's bench, in the form that the browser keeps.
import json { Json, RawJson }
import ./docket { Charge }
import ./splice { Cut }

// A bench is known by its charge's name and its round. A closed case's comes after its last word's.
pub type Drafts { benches: Map<Text, Map<Int, List<Cut>>> = Map() }
pub Drafts is Json

pub fn Drafts.new() -> Drafts { Drafts {} }

// The saved cases, still to be read one by one.
data Outline is Json { benches: Map<Text, RawJson> }

// Keeps each bench that can be read. Returns none if it can't find the cases at all.
pub fn Drafts.read(text: Str) -> Drafts? {
  if json.try_decode<Drafts>(text) is some(whole) { return whole }
  outline = try json.try_decode<Outline>(text)
  var drafts = Drafts()
  for name, case in outline.benches {
    benches = json.try_decode<List<RawJson>>(case.text()) else continue
    for bench in benches {
      (round, cuts) = json.try_decode<(Int, List<Cut>)>(bench.text()) else continue
      drafts.benches.get_or_insert(name, Map())[round] = cuts
    }
  }

  drafts
}

// These may be from an older script, so they needn't fit the strips.
pub fn Drafts.bench(self, charge: Charge, round: Size) -> List<Cut> {
  @benches.get(charge.name)?.get(round) else []
}

pub fn Drafts.keep(edit self, charge: Charge, round: Size, cuts: [Cut]) {
  // This bench is read back as it was left, and no other is touched.
  claim @bench(charge, round) == cuts
  claim every other: Charge {
    every at: Size {
      (other == charge and at == round) or @bench(other, at) == (old self).bench(other, at)
    }
  }

  @benches.get_or_insert(charge.name, Map())[round] = cuts
}

// Clears the benches of one case.
pub fn Drafts.forget(edit self, charge: Charge) {
  claim every at: Size { @bench(charge, at).is_empty() }
  claim every other: Charge {
    every at: Size {
      other == charge or @bench(other, at) == (old self).bench(other, at)
    }
  }

  @benches[charge.name] = Map()
}

// Nothing is lost on the way through JSON.
pub proof fn reads_back(drafts: Drafts) { claim Drafts.read(json.encode(drafts)) == drafts }
