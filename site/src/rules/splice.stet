// What a splice says, and when it's correct. A splice is a list of cuts.
import json { Json }
import ./phrase { Phrase }
import ./sound { Sound }

// One unbroken run of one strip's sounds, from `from` up to but not including `to`.
pub data Cut { strip: Size, from: Size, to: Size }
pub Cut is Json

pub fn Cut.length(self) -> Int { @to - @from }

// Whether the cut holds at least one sound, and lies on one of these strips.
pub fn Cut.fits(self, strips: [Phrase]) -> Bool {
  @strip < strips.size and @from < @to <= strips[@strip].sounds.size
}

// The sounds of the cuts, end to end. A cut that doesn't fit has none.
pub spec fn joined(strips: [Phrase], cuts: [Cut]) -> [Sound] {
  cut = cuts.last() else return []
  earlier = joined(strips, cuts[..cuts.size - 1])
  if cut.fits(strips) { earlier + strips[cut.strip].sounds[cut.from..cut.to] } else { earlier }
}

// Strips that come later change nothing about what these cuts say.
pub proof fn later_strips_change_nothing(strips: [Phrase], more: [Phrase], cuts: [Cut]) {
  claim if strips.is_prefix_of(more) and every cut in cuts { cut.fits(strips) } {
    joined(strips, cuts) == joined(more, cuts)
  }

  if cuts.size > 0 {
    later_strips_change_nothing(strips, more, cuts[..cuts.size - 1])
  }
}

// The game's main rule. Spelling has no part in it.
pub spec fn makes(strips: [Phrase], cuts: [Cut], target: [Sound]) -> Bool {
  joined(strips, cuts) == target and every cut in cuts { cut.fits(strips) }
}

pub fn sounds_of(strips: [Phrase], cuts: [Cut]) -> List<Sound> {
  claim result == joined(strips, cuts)

  var sounds = List<Sound>()
  for cut in cuts {
    if cut.fits(strips) { sounds.extend(strips[cut.strip].sounds[cut.from..cut.to]) }
  }

  sounds
}

pub fn is_correct(strips: [Phrase], cuts: [Cut], target: [Sound]) -> Bool {
  claim result == makes(strips, cuts, target)

  cuts.all(cut => cut.fits(strips)) and sounds_of(strips, cuts) == target
}

// Counts the sounds at the start of two lists that are the same in both.
pub fn matching_start(said: [Sound], wanted: [Sound]) -> Size {
  claim result <= min(said.size, wanted.size)
  claim every at in 0..result { said[at] == wanted[at] }
  claim result == min(said.size, wanted.size) or said[result] != wanted[result]

  shorter = min(said.size, wanted.size)
  for at in 0..shorter {
    if said[at] != wanted[at] { return at }
  }

  shorter
}
