# Reviews

## 2027-01-08, of 085d03e

**No bug was found.** The built site was tried in Chromium alone, by mouse, keys and emulated touch.
Nobody listened to the voice.

### What was tried

- **Par.** All 325 words in each case, and 180 random statements of six words, against a separate
  search. Every par, list of wanted sounds and refusal agreed.
- **Play.** About 2,200 random steps at 1280 by 800 and 360 by 740, against a separate model of the
  benches, words, transcripts and saves. They included reuses, retries, strikes, restarts and reloads.
  Also drags that stray, shortcuts under each dialog, and other actions while a piece is being carried.
- **Reuse and the bubble.** The last reused piece showed in 16 sizes of window, from either end of the
  page. In five sizes, each of 60 tiles was lit alone and in view, also when replayed partway through.
- **Typing.** Odd spaces and marks, accents, emoji, 5,000 words, and completing a word after those.
- **Saving.** Full and blocked storage, two tabs, a killed browser, 17 damaged saves, and downloads.
- **Size.** With 500 statements, loading took 0.6 s and a success 0.4 s. Squawking 1,801 pieces took 2 s.

### For the owner to decide

Each of these loses work. README.md allows it, or can fairly be read to, so none is counted as a bug.

1. **One tap replaces a request and erases its bench, with no question and no undo.** At 360 by 740,
   in The Gold, with only GUILTY in the transcript, ask for "I am guilty guilty", cut eye-a-m and reuse
   GUILTY. The papers fold, which puts "Let the court choose" where Reuse was. A second tap there, 0.6 s
   later, requested CANDY, and the five pieces were gone. A quick double tap is ignored. "Try again" on
   another entry erases the bench too, and its button is next to Reuse.
2. **An older tab can erase what a newer one has on its bench.** Each of these starts with two tabs on
   The Gold, closed, and shows once the tab with the five pieces is reloaded.
   - Tab A asks for "no". Tab B asks for "I am guilty" and cuts five pieces. A drops "no", and B's
     request and pieces are gone, though A never showed them.
   - A asks for "I am guilty" and cuts five pieces. B, still on the free bench, asks for the same
     words, and the pieces are gone. In one tab, asking again keeps them.
   - A cuts five pieces onto the free bench. B reuses TEN, and the bench has only t-e-n.
3. **After a success, the pieces that still show aren't saved as a bench.** Make "I am ten" in six
   pieces, and strike it out. The bench has all six and says "Squawk it!", but a reload empties it.
4. **Some damage brings no notice.** A transcripts save of `{"statements":null}` or `{}` opens with no
   statements and says nothing. README.md gives that limit for the words alone. The game writes neither.

Two limits that the owner has already settled are as README.md says. A save that's one byte short opens
at 0/8 three times, with the notice. A browser that was killed 1 s after a word was made lost that word,
and one that was killed after 12 s didn't.

### What the proofs permit

These slips were planted in a scratch copy, and `stet prove` passed with each. The committed program has
none of them. README.md is corrected in the next commit.

- Reuse also clears another case's bench, or its button also squawks.
- A restart also erases another case's words.
- A typed statement's words are put in reverse order.
- The total of pieces counts words.
- A recording's sounds come in reverse order, or its WAV file is silent and gives the wrong speed.
- A statement that's saved after a damaged one comes back at par, in place of the player's own splice.
  archive.tests and progress.tests pass with this too, since their damaged saves have only splices at par.

## 2027-01-08, of 30da9db

**One bug was found.** This review looked where the one above didn't. It too used Chromium alone, and
nobody listened to the voice.

### The bug: after one near miss, dragging along a strip cuts nothing

- **Input.** Start a new game at 1280 by 800. Press the mouse 10 pixels above the k of exhibit A, in the
  gap between the strips, drag to that strip's ah, and let go. Then drag properly, from k to ah.
- **The right answer.** The second drag puts k-a-n-ah on the bench, as it does without the miss. README.md
  says, under Proved, that a drag from one sound to another cuts that run, and the bench says to drag.
- **What it did.** It cut nothing and said nothing, and nor did five more drags along exhibit A. The only
  sign is that the letter A on the strip's button is selected. That outlasts Escape, a cut by two clicks,
  a success and "Next word". Clicking the line of text under the pieces ends it. Two clicks still cut, and
  no work is lost.
- **Other ways in.** Misses of 9 to 15 pixels did it, and those of 8 or less, or 18, didn't. It also happens
  on word 4, and on the top strip. Ctrl+A stops drags too, and so does a drag from the bench's text down to
  exhibit A, which stops them on both strips. The sites from `stet build` and `stet release` both have it.

### What else was tried

- **Gestures and keys.** Double and triple clicks, a pen, other mouse buttons, two fingers, turning a phone
  during a cut, held keys, and where the focus goes when its button does.
- **The field.** Suggestions in the middle of a line, by touch, under a resting mouse and during IME input.
- **Coming back.** The Back button and a frozen tab, after another tab's strike or restart. Another tab's
  change under an open dialog, cleared site data, and storage that fills up and then has room again.
- **The look.** Dark mode, high contrast, and windows down to 280 pixels wide. The bubble with large text,
  125% zoom and reduced motion. From 320 to 900 pixels wide, no denial's length moves the desk.
- **The voice.** Each of the 717 tiles was cut alone, and none is silent or clips. Two downloads have the
  right speed and number of joins. The game can be played in a browser without Web Audio.
- **Time.** With the processor slowed six times, closing a case took 1.2 s. Memory stayed level over 180 reuses.

### For the owner to decide

The four above are still open. README.md rules out none of these, so they aren't counted as bugs.

5. **A suggestion can erase the next word.** In The Gold, type "night ten", press Home, type "goo" and pick
   "good". The line becomes "good ten". That suits mending a word, but not adding one in front of another.
6. **Drop erases the request's pieces, with no question and no undo.** Ask for "ten no", reuse TEN, press
   Drop and ask for "ten no" again: the bench is empty. Drop is next to Hint, and looks the same.
7. **Full storage loses a request without a notice.** Fill it, ask for "ten no", cut t-e-n and reload: both are
   gone. A word that can't be saved does bring a notice, but a later statement doesn't save it. Make The
   Gold's last word while storage is full, free some room, make "no" and reload: the case is back at 7/8.
8. **In high contrast (forced colors), the tile that's being spoken isn't lit.** Play any entry, and all the
   tiles in the bubble look alike. Marks and rings on the strips do show.
