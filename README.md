# The Parrot Denies Everything

The parrot says I CANNOT TALK. Cut its denials into runs of speech sounds, and splice them until it
confesses. There are three cases of eight words each, and a case's words add up to a confession that
you can play back or download, joins and all. The page synthesizes the voice itself.

    stet run --watch    # serves it at http://127.0.0.1:8080
    stet test           # needs Node 22.15 or later, and Chromium
    stet test --scripts # also listens to the built site, and checks its styles
    stet prove
    stet release        # writes the site to site/dist

It's written in Stet, whose pages are experimental. It has been tried only in Chromium.

## How to play

1. **Snip.** Click or tap the first and last sound of a run, or drag a mouse across it. A run can
   cross from one word to the next, which is where the best ones hide.
2. **Splice.** Pieces are joined on the bench, where you can reorder or remove them.
3. **Squawk it.** If the sounds match, the parrot denies everything at greater length, and that
   denial is a new strip for the next word.

A word made at par earns a ★, and any word in the confession can be clicked to try it again. Choose
one of the wanted sounds to ring every tile that has it. Once a case is closed, you can splice
whatever you like from it, or cross-examine the parrot. The ? button lists the sounds and keys.

### Cross-examination

A closed case takes further statements, cut from its ten strips. They earn no strip, and never change
its words, total, star or confession, or another case's statements.

- **Type** one to six dictionary words. The ones that the case can make are suggested, and can be
  browsed. Capitals, extra spaces, a curly apostrophe and a word's closing . , ! or ? don't matter. A
  refusal changes nothing. It gives the number of words, or else the first word that's unknown or
  can't be made, with the sounds that it lacks.
- **Picking a suggestion** completes the word before the caret. What stands between the caret and the
  next space is kept, as the next word, if it's a dictionary word by itself, allowing for capitals,
  apostrophes and a closing mark. Otherwise it's replaced. The game can't tell adding a word from
  mending one, so picking "cannot" with the caret after the "can" of "cannot" gives "cannot not", and a
  misspelled word that touches the caret is lost.
- **Or let the court choose** a word whose par is three or more, and that no single strip makes at
  par. It never sounds like a word of the confession, a statement in the transcript or the open request.
- **A case has one open request,** which is kept with its bench. A different one starts with an empty
  bench, and dropping it brings back the free bench. Par is for the whole statement, since a piece may
  run across its words. Hints, objections and stars are as for a word.
- **Replacing or dropping a request asks first** if it has pieces that haven't just been accepted, even
  while a word is being tried again. The question names the request and its number of pieces. A no, or
  Escape, changes nothing. Clear doesn't ask, and nor does asking for the sounds that are already wanted.
- **With several tabs,** Drop removes only the request that its tab shows. If the saved one sounds
  different, it stays, and the tab shows it with its pieces. Asking for the saved request's sounds brings
  up its pieces, and replacing it asks first.
- **The transcript** has one entry for each list of sounds, newest first. An entry keeps its first
  wording, its place, and the latest correct splice unless an earlier one was shorter. It can be
  played, downloaded, tried again, reused, or struck out after a yes.
- **Reuse** copies an entry's pieces, in order, to the end of the bench that's showing, and the parrot
  says them. They're ordinary pieces, just as if they'd been cut by hand. It abandons a half-made cut
  and clears the verdict, but judges nothing, and saves nothing but the bench. The request, the hints
  and the rings stay, and the last piece is brought into view.
- **Starting a case again** erases its statements and its request too.

In a narrow window, a closed case's confession and transcript unfold from a bar under the parrot, and
fold away when an entry is reused. Wanted sounds that don't fit the bench scroll sideways, and a
statement of several words keeps the next one in view. The parrot's bubble lights only the tile that's
being spoken, and keeps it in view there without moving the page.

## Its rules

### Proved

The proofs cover the game's rules, and don't rule out a crash or a hang. Three jobs that the rules
depend on are only tested:

- **Running the page.** That a click reaches the right rule with the right case, word and pieces, and
  does nothing else, and that the answer is shown, played and stored.
- **Looking up a word's sounds** in the dictionary.
- **Picking out what can still be read** from a damaged save.

**Splices and par**

- A splice is accepted exactly when its word has been requested, its pieces come from the strips on
  offer, and their sounds, end to end, are the word's. Spelling has no part in it.
- Every word of a case can be made from the strips on offer when it's requested.
- Par is the true fewest pieces. Some splice has that many, and none has fewer.
- A case starts with two strips. Each new word that's made earns the next denial, which has more sounds
  than the one before.
- The strips and the requested words are the script's, word for word, with the dictionary's sounds.
- Two clicks on a strip cut both of those sounds, the ones between, and no others. So does a drag
  from one sound to another, in either direction, wherever the pointer strays on the way. That the
  browser lets the page hear the whole drag is only tested.

A case's script is checked when the page is built, and one that breaks a rule stops the build.

**Cross-examination**

- A statement is any one to six dictionary words that its case's strips can make. Its sounds are theirs,
  end to end, and its par is the true fewest pieces. Getting those words from what you type, the reason
  for a refusal and the suggestions are only tested.
- A splice of a statement is accepted exactly when its pieces come from that case's strips and their
  sounds match. That the case has to be closed is only tested.
- A transcript has one entry for each list of sounds, in the order they were first made. An entry keeps
  its first wording, and your latest correct splice unless an earlier one was shorter. A wrong splice
  changes nothing, and striking out removes just that entry.
- An entry's "+1" is its pieces less its par. That's zero, for a ★, exactly when no splice is shorter.
- An entry can be reused exactly when all its pieces come from the strips on offer, as they always do
  after the last word. Those pieces make the same sounds on that bench. That Reuse adds just those
  pieces, to the end of the bench that's showing, is only tested.
- When you ask for a request or drop one, the saved request's pieces either stay saved or are counted
  as a loss. The unfinished pieces that your tab shows either stay or are counted too, unless the save
  has pieces for the same sounds, which take their place. Nothing else is counted, so there's no loss on
  an empty bench, or in asking for the sounds that are already wanted.
- Drop removes the saved request exactly when it sounds like the one that's shown. Asking for the saved
  request's sounds brings up its pieces, and a new request starts with none.
- The court chooses among all the dictionary's words that are hard and new, and no others. A word is
  hard if the case can make it, its par is three or more, and no single strip makes it at par. It's new
  if it sounds like nothing in the confession, the transcript or the open request. The random draw is
  only tested.

**Scores and saving**

- The splice that's kept for a word is your own: your latest correct one, unless an earlier one was
  shorter. The other words' splices stay as they were, and a wrong splice changes nothing.
- A word earns its ★ exactly when it's at par, and a case exactly when all of its words are. A word's
  "+1" is its pieces less its par. A case's total of pieces is only tested.
- An undamaged save comes back whole, with its words, transcripts, open requests and unfinished splices.
- Saving or erasing one case's words, statements, request or benches leaves the other cases' as they
  were, and saving one bench leaves the other benches. That cross-examination leaves its own case's
  words alone is only tested.
- In a damaged save, a case counts its words up to the first whose splice doesn't make it. The later
  ones stay in the save.
- In a damaged save, every statement that makes its sounds still has an entry. That the entry still has
  your own pieces isn't proved, and is tested only at par. A case's damaged statements stay in the save
  until its transcript changes or the case is started again.
- The notice about a damaged save is due exactly when a saved word or statement doesn't make its sounds.
  No squawk, strike or restart brings that about.

**What the page may save**

These four rules are about the page itself, so they rest on Stet's experimental model of a page.

- No case is started again, and no statement is struck out, unless you've said yes in a dialog. That
  it erases only what you were asked about is only tested.
- Asking or dropping never goes ahead with a loss unless you've said yes in a dialog. That the loss is
  worked out from what's really shown and saved, that your yes was about those very pieces, and that the
  page then saves and shows what the rules say, are only tested.
- The page saves in just nine ways: for a word, a statement, a strike, a bench, a request, a dropped
  request, a restart, the open case and the mute button. That each changes only its own part of the save
  is only tested.
- Copying an entry's pieces for Reuse saves in just two of those ways, for a bench and for a request.
  That it leaves the request and the other benches as they were is only tested.

**The voice**

The voice follows a *tape*, which lists the sounds to make. The proofs cover the tapes, and how long a
recording is. What you hear is only tested, including its order, its loudness and its speed.

- A splice's tape has exactly that splice's sounds, each from its own place on its strip, with a join
  between each two pieces and nowhere else. A denial's tape has exactly its sounds, and no join.
- Each sound on a tape carries the voice's settings for that sound.
- The confession has a tape for every word made so far, in order, from your own pieces. A statement's
  tape is made from its entry's pieces in the same way.
- A recording lasts as long as its tapes together. Its WAV file has as many samples as the recording,
  and gives its true size.

### Only tested

- **The page.** That it hands the rules the right case, word and pieces, and shows and plays what they
  answer. Every word of every case is played and read back. So are some totals, hints and messages,
  and cuts by mouse, touch and keys, and the marking of a wanted sound. Three `tested claim`s in
  game.stet check the bench and the request after each event. On each kind of bench, reusing an entry
  shows and saves just what cutting its pieces by hand does. A statement that sounds like a word of the
  confession leaves that word's splice alone.
- **Drags.** After random clicks, drags and selections, a drag from one sound to another cuts just that
  run. test/look.mjs checks that the bench's text can still be selected.
- **The question about a request's pieces.** Two tabs cut, ask and drop at random. Pieces may go only
  after a yes to a question that names them, and a no has to change nothing.
- **Suggestions.** Every dictionary word is put after the caret, with capitals, marks and odd spaces, and
  has to outlast a suggestion.
- **The layout.** In eight sizes of window, a hint or a focused sound is never behind the bench, and
  the strips stay still during a cut. On a full bench, scrolling reaches the first and last pieces,
  and one that's cut, reused, moved or reached by the keyboard comes into view. No example words touch,
  and the longest statement is made by touch on a phone. Each of its 60 tiles is lit by itself in the
  bubble, and is in view when it is. That relies on the browser's scroll snapping, so test/look.mjs
  watches it in real time too. It also checks that a sounding tile can be read under the mouse, that a
  marked tile has a ring, and that the newest of many hints shows.
- **Storage.** That the browser keeps what the rules give it, including with two tabs, full storage
  and a finished game from the first edition. Unfinished splices and transcripts are checked against
  models, through random runs of play. Twelve kinds of wrong value are put in random words, statements,
  cases and benches, and the rest have to come back, and outlast the next save. One that's put in a
  request costs only that request.
- **The dictionary.** Every word's sounds can be read from its spelling, and every word of the three
  scripts matches a second transcription. Both were written by hand, the second by someone who had
  seen the first, and neither has been compared with a published dictionary.
- **The synthesizer.** All 39 sounds are rendered on the parrot's lowest note, and measured: vowels
  against the usual formants for American English, and consonants for voicing, manner and place. On
  each of the 15 semitones above, a vowel's first two formants stay within 7%, and by those two, every
  plain vowel of every denial measures as itself. The buzz of each vowel, nasal, glide and squawk is
  within half a semitone of its tape's note. A join is a click and a gap, a pause is silent, and no
  denial clips. The voice is meant to be buzzy, and nobody has yet judged it by ear.
- **The speaker.** test/sound.mjs records what the built site sends to Chromium's audio output. It has
  to match the downloaded confession, stop for a new line or the mute button, and come back after
  the browser suspends it.

## Where the brief was silent

- The accent is General American without stress, so the vowel of "cup" and the first of "alone" are
  one sound. A word has one pronunciation.
- The score counts pieces. Cutting copies a run, so the same one can be used twice.
- A splice that's over par still succeeds, and hints cost nothing.
- A word that's tried again has only the strips that it had at first, so its par never changes, and
  it earns the same denial. Each case starts afresh from two short denials.
- The browser keeps your best splice of each word. It also keeps what you leave on each bench, until
  you clear it, make the word or start the case again. If two tabs change the same bench, the later
  change is kept. Hints aren't kept, and a browser that's killed may lose the last moments of play.
- A piece is saved as its place in a denial, so a saved word needn't outlast a change to a script or
  a pronunciation.
- A request stays open once it's been made, until it's dropped or replaced, and another try at it
  starts from an empty bench. One that sounds like the open request isn't a different one, so it keeps
  the bench. A typed word may have one closing mark, as in the denials. One that has several is refused,
  and quoted with all of them.
- Each tab goes on with the request that it shows. The one that was changed last is kept, with its
  own bench. So cutting, moving, removing, reusing, clearing or a success in an older tab still saves
  over another tab's request, with no question.
- If a tab's request isn't the saved one, and both would lose pieces, one question names both. If they
  sound the same, the saved pieces are the ones that are counted or brought up, unless there are none.
  Asking again for what the tab shows leaves a different saved request alone if that has pieces.
- A yes covers only the pieces that were asked about. If another tab changes them meanwhile, the
  question comes again.
- A wanted sound that comes twice is one sound, so choosing either clears the rings.
- While a word is tried again, an entry can be reused only if all its pieces come from that word's
  strips. Otherwise its button is disabled, and a line under the transcript says why.
- Reuse moves the page only if the bench wouldn't show otherwise. The focus stays on its button, unless
  that folds away, and then it goes to the bench.
- On the bench, every copy of the sounding tile still lights up.

### A full bench

Every piece can be seen, moved and removed, however many there are. They scroll within the bench, and
one that's just been cut or moved, or that the keyboard reaches, is brought into view there, without
moving the strips or the page. A piece that's too tall to show whole shows as much as fits. In a
short window the bench scrolls away with the page, and the browser goes back to it if the focus does.

### A damaged save

Damage to one saved word never erases another.

- A word that can't be read counts as one that doesn't make its word. Its case keeps the words before
  it, and the later ones come back when it's made again.
- A case that can't be read costs only that case, and an unfinished splice only that bench.
- If nothing can be read, the game starts afresh. That includes any save that isn't JSON, such as one
  that's cut short, or that names a case twice.
- While saved words are left out, a sentence above the bench says so. It goes once they've been made
  again or their case is restarted, and for an unreadable case, once its first word is made. If
  nothing could be read, it goes with the next save. A lost bench brings no notice, and nor does a save
  whose `splices` is null or missing, which counts as one with no words.
- While a damaged word holds a case open, its statements and its request are hidden but kept.
- A statement that can't be read, or doesn't make its sounds, costs only itself. It brings the same
  notice until that case's transcript next changes or the case is restarted. A case that has any saved
  statements can be restarted, even with no words.
- Statements are saved apart from the words. If none can be read, the words stay, and the notice goes
  when the transcripts are next saved. A lost request brings no notice.

## The code

| In site/src | What it has |
|-|-|
| rules/ | Sounds, the dictionary, splices, par, scoring, statements, requests, transcripts and saved games, with no vars or views. The scripts are in docket.stet |
| voice/ | Tapes, the lines that are made of them, the formant synthesizer, the speaker and WAV files |
| game.stet, progress.stet, speech.stet | The state of play, the browser's storage, and what's being said |
| views/ | The page, with a style sheet beside most views |

It uses Stet's look, icons, sortable list, tabs, dialogs, tooltips, shortcuts and list keys. The
suggestions are combobox's list, under a field that completes one word of a line. MultiSelect is left
out, because a statement can repeat a word. It leaves out toasts, because a verdict has to stay beside
its splice until that changes, and the notice about a save mustn't cover a phone's strips. It leaves
out data_table, because the key to the sounds, a case's words and a transcript are plain lists in a
fixed order. Dragging along a strip marks a range and moves nothing, so it doesn't use sortable's
dragging.
