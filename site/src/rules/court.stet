// The words that the court may choose for a cross-examination.
import ./dictionary
import ./par { best_splice }
import ./splice { Cut, makes }
import ./statement { Statement }
import ./transcript { Transcript }

const least_par = 3

pub fn choices(transcript: Transcript, open: Statement?) -> List<Statement> {
  // They're dictionary words of this case that are hard and new, and every such word is among them.
  claim every choice in result {
    choice.charge == transcript.charge
      and dictionary.words.has(choice.phrase.text)
      and is_hard(choice)
      and is_new(choice, transcript, open)
  }

  claim every word in dictionary.words {
    if Statement.read(transcript.charge, word) is some(statement)
        and is_hard(statement)
        and is_new(statement, transcript, open) {
      result.has(statement)
    }
  }

  var found = List<Statement>()
  for word in dictionary.words {
    statement = Statement.read(transcript.charge, word) else continue
    if is_hard(statement) and is_new(statement, transcript, open) { found.push(statement) }
  }

  found
}

// Whether its par is three or more, and no single strip makes it at par.
fn is_hard(statement: Statement) -> Bool {
  spec strips = statement.charge.case().denials
  claim result
    == (statement.solution.size >= 3 and every at in 0..strips.size {
      every cuts: List<Cut> {
        if makes(strips[at..at + 1], cuts, statement.phrase.sounds) {
          cuts.size > statement.solution.size
        }
      }
    })

  (denials, par) = (statement.charge.case().denials[..], statement.solution.size)
  if par < least_par { return false }
  for at in 0..denials.size {
    if best_splice(denials[at..at + 1], statement.phrase.sounds) is some(cuts)
        and cuts.size <= par {
      return false
    }
  }

  true
}

// Whether it sounds unlike the confession's words, the transcript's statements and the open
// request.
fn is_new(statement: Statement, transcript: Transcript, open: Statement?) -> Bool {
  spec sounds = statement.phrase.sounds
  claim result
    == ((every word in transcript.charge.case().words { word.sounds != sounds })
      and (every entry in transcript.entries { entry.statement.phrase.sounds != sounds })
      and open?.phrase.sounds != sounds)

  transcript.charge.case().words.all(word => word.sounds != statement.phrase.sounds)
    and transcript.place_of(statement) is none
    and not (open is some(asked) and asked.sounds_like(statement))
}
