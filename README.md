# The Parrot Denies Everything

This is a word game for the browser. The parrot says I CANNOT TALK, and you cut its denials into runs
of speech sounds and splice them until it confesses. There are three cases of eight words each, and a
case's words add up to a confession that you can play back or download, joins and all. Once a case is
closed, you can cross-examine the parrot, and make it say statements of your own. The page
synthesizes the voice itself.

It's written in Stet, whose pages are experimental, and it has been tried only in Chromium.

## Run it, and make a first word

You need Stet, and Node 22.15 or later. Run this, and open http://127.0.0.1:8080.

    stet run --watch

A new game asks for MEET, whose sounds are m-ee-t. Each denial is a strip of sounds, called an exhibit.

1. In exhibit B, NOBODY TAUGHT ME, click the m and then the ee after it. That puts the piece m-ee on
   the bench.
2. In exhibit A, I CANNOT TALK, click either t twice. That cuts just that sound.
3. Press **Squawk it**. The bench says "On the record, in 2 pieces! That's par: it can't be done in
   fewer." MEET gets a ★, and the parrot makes a longer denial.
4. Press **Next word**, and that denial becomes exhibit C.

The ? button lists the sounds and the keys. These commands are for working on the game:

    stet prove          # proves its claims
    stet test           # runs its tests, which need Chromium
    stet test --scripts # also listens to the built site, and checks its styles
    stet release        # writes the site to site/dist

## What is proved

SPEC.md gives three rules, and each is proved, for a case's words and for statements.

1. **A splice is correct exactly when its sounds match the target's, whatever the spelling.** Its
   pieces have to come from the strips on offer, and a word has to have been asked for.
2. **The game asks only for what the strips on offer can make.** A script that breaks this stops the
   build.
3. **Par is the true fewest pieces.** Some splice has that many, and none has fewer.

The proofs don't rule out a crash or a hang. They cover the rules, and not the page that calls them,
except under "What the page may save".

**Cases and scores**

- A case starts with two strips. Each new word earns the next denial, which has more sounds than the
  one before. The strips and the words are the script's, with the dictionary's sounds.
- Two clicks on a strip cut both of those sounds, the ones between, and no others. So does a drag from
  one sound to another, in either direction, wherever the pointer strays on the way.
- The splice that's kept for a word or a statement is your latest correct one, unless an earlier one
  was shorter. It changes no other word's or statement's, and a wrong splice changes nothing.
- A word or a statement earns a ★ exactly when it's at par, and a case exactly when all its words are.
  A score such as "+1" is the pieces less the par.

**Cross-examination**

- A statement is any one to six dictionary words that its case's strips can make. Its sounds are
  theirs, end to end, so a piece may run across its words.
- The court chooses among just those dictionary words that are hard and new. A word is hard if the
  case can make it, its par is three or more, and no single strip makes it at par. It's new if it
  sounds like nothing in the confession, the transcript or the open request.
- A transcript has one entry for each list of sounds, which keeps its first wording and its place.
  Striking an entry out removes just that one.
- An entry can be reused exactly when all its pieces come from the strips on offer, as they always do
  after the last word. They make the same sounds on that bench.
- The rules for asking and dropping that are marked under [Requests](#requests) are proved too.

**Saves**

- An undamaged save comes back whole, with its words, transcripts, requests and unfinished splices.
- Saving or erasing one case's words, statements, request or benches leaves the other cases' as they
  were, and saving one bench leaves the other benches.
- In a damaged save, a case counts its words up to the first whose splice doesn't make it, and the
  later ones stay in the save. Every statement that makes its sounds still has an entry, and the
  damaged ones stay in the save until that transcript changes or its case is started again.
- If a save can be read, the notice about damage is due exactly when a word or a statement in it doesn't
  make its sounds. No squawk, strike or restart brings that about.

**What the page may save.** These rest on Stet's experimental model of a page.

- No case is started again, no statement is struck out, and no asking or dropping goes ahead with a
  loss of pieces, unless you've said yes in a dialog.
- The page saves in just nine ways: for a word, a statement, a strike, a bench, a request, a dropped
  request, a restart, the open case and the mute button. Copying an entry's pieces for Reuse saves in
  just two of them, for a bench and for a request.

**The voice** follows a *tape*, which lists the sounds to make.

- A splice's tape has exactly its sounds, each from its own place on its strip, with a join between
  each two pieces and nowhere else. A denial's tape has exactly its sounds, and no join. Each sound
  carries the voice's settings for that sound.
- The confession has a tape for every word made so far, in order, from your own pieces. A statement's
  tape is made from its entry's pieces.
- A recording lasts as long as its tapes together. Its WAV file has as many samples as the recording,
  and gives its true size.

## What is only tested

Every rule that isn't called proved is at most tested. The proved rules depend on these jobs.

- **Running the page.** Only tests show that a click or a drag reaches the right rule with the right
  case, bench and pieces, and does nothing else, and that the answer is shown, played and stored. That
  includes a case's total of pieces, the court's random draw, and that only a closed case takes
  statements. It also includes that a loss is worked out from what's really shown and saved, that a yes
  erases only what it was about, and that each way of saving changes only its own part. Every word of
  every case is played and read back, two tabs cut, ask and drop at random, and three `tested claim`s
  check the bench after each event.
- **Looking up a word's sounds.** Every word's sounds can be read from its spelling, and every word of
  the three scripts matches a second transcription. Both were written by hand, the second by someone
  who had seen the first, and neither has been compared with a published dictionary.
- **Reading what you type,** with its refusals and suggestions. Every dictionary word is put after the
  caret, with capitals, marks and odd spaces, and has to outlast a suggestion.
- **Keeping saves, and picking out what can be read from a damaged one.** The tests have two tabs, full
  storage and a game from the first edition. Benches and transcripts are checked against models. Twelve
  kinds of wrong value are put in words, statements, requests, cases and benches, and the rest have to
  come back. That an entry in a damaged save keeps your own pieces is tested with one example over par.
- **The layout.** It's tested in eight sizes of window, and the longest statement is made by touch on a
  phone. test/look.mjs watches the bubble in real time, and checks the rings, that a sounding tile can
  be read under the mouse, that the newest hint shows, and that the bench's text can be selected.
- **What you hear,** including its order, loudness and speed. All 39 sounds are measured on the parrot's
  lowest note: vowels against the usual formants for American English, and consonants for voicing,
  manner and place. On the 15 semitones above, a vowel's first two formants stay within 7%, and every
  plain vowel of every denial measures as itself. A buzz is within half a semitone of its note, a join
  is a click and a gap, a pause is silent, and no denial clips. test/sound.mjs checks that the built
  site plays just what it downloads, stops for a new line or the mute button, and comes back after the
  browser suspends it. Nobody has yet judged the voice by ear.

## The other rules

### Words

- The accent is General American without stress, so the vowel of "cup" and the first of "alone" are
  one sound. A word has one pronunciation.
- A splice that's over par still succeeds, and hints cost nothing.
- Choosing a wanted sound rings every tile that has it. Choosing that sound again clears the rings,
  even if it's from another place in the word.
- Any word in the confession can be clicked to try it again. It has only the strips that it had at
  first, so its par never changes, and it earns the same denial.
- Starting a case again erases its words, its benches, its statements and its request.

### The bench

- You can cut by clicks, taps or keys, or by dragging a mouse. A run can cross from one word to the
  next. Cutting copies it, so it can be used twice.
- Each word has a bench of its own. A closed case also has one for its request, and a free one where
  you can splice whatever you like.
- Every piece can be seen, moved and removed, however many there are. They scroll within the bench,
  and one that's cut, moved or reached by the keyboard comes into view without moving the strips or
  the page. One that's too tall shows as much as fits.
- A hint or a focused sound is never behind the bench, and the strips stay still during a cut. In a
  short window the bench scrolls away with the page, and the browser goes back to it if the focus does.
- Wanted sounds that don't fit scroll sideways, and a statement of several words keeps the next one in
  view.
- The parrot's bubble lights only the tile that's being spoken, and keeps it in view without moving the
  page. On the bench, every copy of that tile lights up. In forced colors, the spoken tile isn't lit.

### Typing a statement

- The words that the case can make are suggested, and can be browsed.
- Capitals, extra spaces, a curly apostrophe and one closing . , ! or ? on a word don't matter.
- A refusal changes nothing. It gives the number of words, or else the first word that's unknown or
  can't be made, with the sounds that it lacks. A word with several closing marks is refused, and
  quoted with all of them.
- Picking a suggestion completes the word before the caret. What stands between the caret and the next
  space is kept if it's a dictionary word by itself, and is otherwise replaced. So picking "cannot" with
  the caret after the "can" of "cannot" gives "cannot not", and a misspelled word there is lost.
- Suggestions don't follow a caret that's moved by neither a key nor a press.

### Requests

A request is a statement that has been asked for, with its pieces. You ask by typing, by letting the
court choose, or by trying a transcript's entry again.

- A closed case has at most one request, which stays until it's dropped or replaced. Dropping it brings
  back the free bench.
- A request has hints and objections as a word does. Making it earns no strip, and never changes the
  case's words, total, star or confession.
- A new request starts with no pieces (proved). Asking for the sounds that are already wanted keeps
  the pieces, the hints and the rings, unless they've just been made.
- When you ask or drop, the saved request's pieces either stay saved or count as a loss. Those that
  your tab shows either stay or count too, unless the save has pieces for the same sounds. Nothing else
  counts, and there's no loss in asking for the sounds that are already wanted (proved).
- A loss brings one question, even while a word is being tried again. It names each request and its
  number of pieces, and of two that sound the same, just the saved one. A no, or Escape, changes
  nothing. Pieces that have just been accepted aren't asked about, and Clear doesn't ask.

Each tab goes on with the request that it shows, and the one that was changed last is saved.

- Asking for the saved request's sounds brings up its pieces, if it has any (proved). Asking again for
  what your tab shows leaves a different saved request alone, if that has pieces.
- Drop removes the saved request exactly when it sounds like the one that your tab shows. Otherwise the
  tab shows the saved one, with its pieces (proved).
- A yes covers only the pieces that were asked about. If another tab changes them meanwhile, the
  question comes again.
- A cut, a move, a removal, a reuse, Clear or a success in an older tab saves over another tab's
  request, with no question.

### The transcript

- Its newest entry comes first. An entry can be played, downloaded, tried again, reused or struck out.
- Reuse adds an entry's pieces, in order, to the end of the bench that's showing, just as if they'd been
  cut by hand, and the parrot says them. It abandons a half-made cut and clears the verdict, but judges
  nothing, and keeps the hints and the rings.
- Reuse brings the last piece into view, and moves the page only if the bench wouldn't show otherwise.
  If an entry can't be reused, its button is disabled, and a line under the transcript says why.
- In a narrow window, a closed case's confession and transcript unfold from a bar under the parrot.
  They fold away for another word or request, a success or a reuse, and a reuse then moves the focus
  to the bench.

### Saving

- The browser keeps your words, your transcripts and each case's request, but no hints. It keeps what
  you leave on a bench until you clear it or succeed. Pieces that still show after a success aren't
  saved as a bench.
- If two tabs change the same bench, the later change is kept. A browser that's killed may lose the
  last moments of play.
- When storage is full, a word or a statement brings a notice, but a request and its bench are lost
  with none. A later statement doesn't save a word that failed to save.
- A piece is saved as its place in a denial, so it needn't outlast a change to a script or a
  pronunciation.

### A damaged save

- A word or a statement that can't be read counts as one that doesn't make its sounds. The words after
  a damaged one come back when it's made again. Until then, its case's statements and request are
  hidden but kept.
- A case, a bench or a request that can't be read costs only itself. Statements are saved apart from
  the words, so neither can cost the other.
- If none of the words can be read, the game starts afresh. That includes any save that isn't JSON,
  such as one that's cut short, or that names a case twice.
- While saved words or statements are left out, a notice above the bench says so. It goes once the
  words have been made again, the statement's transcript has changed, or the case has been started
  again. A case that has any saved statements can be started again, even with no words. For a case that
  can't be read, the notice goes with its first word. If no words or no statements could be read, it
  goes when those are next saved.
- A lost bench or request brings no notice. Nor does a save of words whose `splices` is null or
  missing, or a transcripts save of `{}` or `{"statements":null}`. Those count as empty.

## A map of the code

| In site/src | What it has |
|-|-|
| app.stet | The page's outline, and the claims about what it may save |
| rules/ | The rules and their claims, with no vars or views. The scripts are in docket.stet, and the three saves are in saved_words.stet, archive.stet and drafts.stet |
| bench.stet | The bench that's showing: its goal, its pieces and its verdict. rules/goal.stet says what follows from a goal |
| game.stet | The open case, and moving to another word, request or case |
| requesting.stet | Asking and dropping, and the question about a loss |
| hints.stet, scrolling.stet, commands.stet | Hints and rings, bringing a change into view, and the shortcuts |
| progress.stet | The browser's storage |
| speech.stet, voice/ | What's being said, and the tapes, synthesizer, speaker and WAV files that say it |
| views/ | The page, with a style sheet beside most views |
| saves.tests, player.tests, boxes.tests | What the page tests share: opening a saved game, playing it, and measuring what shows |

The page uses Stet's look, icons, sortable list, tabs, dialogs, tooltips, shortcuts, list keys and
combobox's list. It leaves out MultiSelect, because a statement can repeat a word. It leaves out toasts,
because a verdict has to stay beside its splice, and the notice about a save mustn't cover a phone's
strips. It leaves out data_table, because its lists are plain and in a fixed order. Dragging along a
strip marks a run and moves nothing, so that doesn't use sortable's dragging.
