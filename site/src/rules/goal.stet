// What a bench is for. Each word has a bench of its own. After the last word, a case has one for
// splicing freely, and one for its request.
import ./docket { Charge }
import ./phrase { Phrase }
import ./splice { Cut }
import ./statement { Statement }

pub type Goal = word(charge: Charge, round: Size) | free(Charge) | statement(Statement)

// The goal of a round in which no statement is asked for.
pub fn Goal.of_round(charge: Charge, round: Size) -> Goal {
  if round < charge.case().words.size { :word(charge, round) } else { :free(charge) }
}

pub fn Goal.charge(self) -> Charge {
  match self {
    :word(charge, _) | :free(charge) => charge
    :statement(statement) => statement.charge
  }
}

// How many of its case's words come before it.
pub fn Goal.round(self) -> Size {
  match self {
    :word(_, round) => round
    :free(_) | :statement(_) => @charge().case().words.size
  }
}

pub fn Goal.strips(self) -> [Phrase] { @charge().case().strips(@round()) }

// What the parrot has to be made to say.
pub fn Goal.phrase(self) -> Phrase? {
  match self {
    :word(charge, round) => charge.case().words[round]
    :free(_) => none
    :statement(statement) => statement.phrase
  }
}

// A splice that makes it at par.
pub fn Goal.solution(self) -> List<Cut> {
  match self {
    :word(charge, round) => charge.case().solutions[round]
    :free(_) => []
    :statement(statement) => statement.solution
  }
}
