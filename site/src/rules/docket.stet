// The game's three cases. They're constants, so a script that breaks a rule stops the build.
//
// Most denials hide a long run of the next word, often across a gap between two words. After you
// change one, docket.tests shows whether a par has moved.
import ./case { Case }

pub table Charge | title: Str     | accusation: Str {
  talking        | "The Talking"  | "Accused of being able to talk"
  crackers       | "The Crackers" | "Accused of raiding the pantry"
  gold           | "The Gold"     | "Accused of knowing a pirate"
}

pub fn Charge.case(self) -> read Case {
  match self {
    :talking => talking
    :crackers => crackers
    :gold => gold
  }
}

const talking = Case("Meet naughty Polly, speaking fluent English since breakfast.", [
  "I cannot talk.",
  "Nobody taught me.",
  "That was the teapot.",
  "I am only a houseplant.",
  "You are thinking of this peacock.",
  "I flew until dawn and said nothing.",
  "Not a single word, you foolish mammal!",
  "My lawyer will hear of this insult in writing.",
  "What a fuss to make for one breath through a stuffy beak!",
  "I do not speak English, and I resent your appalling grammar!",
])

const crackers = Case("Stole eleven crackers, plus Grandma's ice-cream. Absolutely delicious.", [
  "I hate toast.",
  "I never eat lunch.",
  "Go grill everyone else!",
  "It was the baker's black rat.",
  "These crumbs are just my plumage.",
  "A pig ran down and took them, honestly.",
  "I scream at the very thought of robbing a lady!",
  "I had a crab supper. There is no loot. Leave me alone!",
  "Dairy makes a bird ill. I wish a swift end to this circus.",
  "I never touched them, and there were twelve, and they were rather stale!",
])

const gold = Case("Ahoy! Captain Featherbeard buried seventy doubloons underneath Massachusetts.", [
  "I am a hen.",
  "Boats annoy me.",
  "I napped until six.",
  "Ask the other bird. Weird fellow.",
  "I am a humble strawberry dealer.",
  "I swear to heaven, treasure just bores me.",
  "I never had a black flag, only some spoons.",
  "I did not plunder anything. This eye patch is medical!",
  "I am asking, who sits on a shoulder? I would never do such a thing.",
  "There is no gold, and it is certainly not ten steps north of the Boston lighthouse!",
])
