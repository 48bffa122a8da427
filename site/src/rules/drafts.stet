// The unfinished splice on each word's bench, in the form that the browser keeps.
import json { Json }
import ./docket { Charge }
import ./splice { Cut }

// A bench is known by its charge's name and its round. A closed case's comes after its last word's.
pub type Drafts { benches: Map<Text, Map<Int, List<Cut>>> = Map() }
pub Drafts is Json

pub fn Drafts.new() -> Drafts { Drafts {} }

// These may be from an older script, so they needn't fit the strips.
pub fn Drafts.bench(self, charge: Charge, round: Size) -> List<Cut> {
  @benches.get(charge.name)?.get(round) else []
}

pub fn Drafts.keep(edit self, charge: Charge, round: Size, cuts: [Cut]) {
  // This bench is read back as it was left, and no other is touched.
  claim @bench(charge, round) == cuts
  claim every other: Charge {
    every at: Size {
      (other == charge and at == round) or @bench(other, at) == (old self).bench(other, at)
    }
  }

  @benches.get_or_insert(charge.name, Map())[round] = cuts
}

// Clears the benches of one case.
pub fn Drafts.forget(edit self, charge: Charge) {
  claim every at: Size { @bench(charge, at).is_empty() }
  claim every other: Charge {
    every at: Size {
      other == charge or @bench(other, at) == (old self).bench(other, at)
    }
  }

  @benches[charge.name] = Map()
}
