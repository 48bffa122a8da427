// The unfinished splice on each bench, and each case's open request, in the form that the browser
// keeps.
import json { Json, RawJson }
import ./docket { Charge }
import ./splice { Cut }
import ./statement { Statement }

// A bench is known by its charge's name and its round. A closed case's comes after its last word's.
pub type Drafts {
  benches: Map<Text, Map<Int, List<Cut>>> = Map(),
  requests: Map<Text, Text> = Map(),
}

pub Drafts is Json

pub fn Drafts.new() -> Drafts { Drafts {} }

// The saved cases, still to be read one by one.
data Outline is Json { benches: Map<Text, RawJson>, requests: RawJson? }

// Keeps each bench and request that can be read. Returns none if it can't find the cases at all.
pub fn Drafts.read(text: Str) -> Drafts? {
  if json.try_decode<Drafts>(text) is some(whole) { return whole }
  outline = try json.try_decode<Outline>(text)
  var drafts = Drafts()
  for name, case in outline.benches {
    benches = json.try_decode<List<RawJson>>(case.text()) else continue
    for bench in benches {
      (round, cuts) = json.try_decode<(Int, List<Cut>)>(bench.text()) else continue
      drafts.benches.get_or_insert(name, Map())[round] = cuts
    }
  }

  if outline.requests is some(raw)
      and json.try_decode<Map<Text, RawJson>>(raw.text()) is some(all) {
    for name, request in all {
      drafts.requests[name] = json.try_decode<Text>(request.text()) else continue
    }
  }

  drafts
}

// These may be from an older script, so they needn't fit the strips.
pub fn Drafts.bench(self, charge: Charge, round: Size) -> List<Cut> {
  @benches.get(charge.name)?.get(round) else []
}

pub fn Drafts.keep(edit self, charge: Charge, round: Size, cuts: [Cut]) {
  // This bench is read back as it was left, and no other is touched.
  claim @bench(charge, round) == cuts
  claim every other: Charge {
    every at: Size {
      (other == charge and at == round) or @bench(other, at) == (old self).bench(other, at)
    }
  }

  claim identical(@requests, old @requests)

  @benches.get_or_insert(charge.name, Map())[round] = cuts
}

// The open request has a bench of its own, after the one for free splicing.
pub fn request_round(charge: Charge) -> Size { charge.case().words.size + 1 }

// Whatever was saved, it's only a request if its case's strips can make it.
pub fn Drafts.requested(self, charge: Charge) -> Statement? {
  claim if result is some(statement) { statement.charge == charge }

  Statement.read(charge, try @requests.get(charge.name))
}

// A request is saved along with its bench, so that two tabs can't leave one with the other's
// pieces.
pub fn Drafts.keep_request(edit self, statement: Statement, cuts: [Cut]) {
  spec own = (statement.charge, request_round(statement.charge))
  claim @requested(statement.charge) == statement and @bench(own.0, own.1) == cuts
  claim every other: Charge {
    other == statement.charge or @requested(other) == (old self).requested(other)
  }

  claim every other: Charge {
    every at: Size {
      (other, at) == own or @bench(other, at) == (old self).bench(other, at)
    }
  }

  @keep(statement.charge, request_round(statement.charge), cuts)
  @requests[statement.charge.name] = statement.phrase.text
}

pub fn Drafts.drop_request(edit self, charge: Charge) {
  claim @requested(charge) is none and identical(@benches, old @benches)
  claim every other: Charge {
    other == charge or @requested(other) == (old self).requested(other)
  }

  _ = @requests.swap_remove(charge.name)
}

// Clears the benches and the request of one case.
pub fn Drafts.forget(edit self, charge: Charge) {
  claim every at: Size { @bench(charge, at).is_empty() }
  claim every other: Charge {
    every at: Size {
      other == charge or @bench(other, at) == (old self).bench(other, at)
    }
  }

  claim @requested(charge) is none
  claim every other: Charge {
    other == charge or @requested(other) == (old self).requested(other)
  }

  @benches[charge.name] = Map()
  @drop_request(charge)
}

// Nothing is lost on the way through JSON.
pub proof fn reads_back(drafts: Drafts) { claim Drafts.read(json.encode(drafts)) == drafts }
