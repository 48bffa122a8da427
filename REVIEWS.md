# Reviews

## 2027-01-08, of 085d03e

**No bug was found.** The built site was tried in Chromium alone, by mouse, keys and emulated touch.
Nobody listened to the voice.

### What was tried

- **Par.** All 325 words in each case, and 180 random statements of six words, against a separate
  search. Every par, list of wanted sounds and refusal agreed.
- **Play.** About 2,200 random steps at 1280 by 800 and 360 by 740, against a separate model of the
  benches, words, transcripts and saves. They included reuses, retries, strikes, restarts and reloads.
  Also drags that stray, shortcuts under each dialog, and other actions while a piece is being carried.
- **Reuse and the bubble.** The last reused piece showed in 16 sizes of window, from either end of the
  page. In five sizes, each of 60 tiles was lit alone and in view, also when replayed partway through.
- **Typing.** Odd spaces and marks, accents, emoji, 5,000 words, and completing a word after those.
- **Saving.** Full and blocked storage, two tabs, a killed browser, 17 damaged saves, and downloads.
- **Size.** With 500 statements, loading took 0.6 s and a success 0.4 s. Squawking 1,801 pieces took 2 s.

### For the owner to decide

Each of these loses work. README.md allows it, or can fairly be read to, so none is counted as a bug.

1. **One tap replaces a request and erases its bench, with no question and no undo.** At 360 by 740,
   in The Gold, with only GUILTY in the transcript, ask for "I am guilty guilty", cut eye-a-m and reuse
   GUILTY. The papers fold, which puts "Let the court choose" where Reuse was. A second tap there, 0.6 s
   later, requested CANDY, and the five pieces were gone. A quick double tap is ignored. "Try again" on
   another entry erases the bench too, and its button is next to Reuse.
2. **An older tab can erase what a newer one has on its bench.** Each of these starts with two tabs on
   The Gold, closed, and shows once the tab with the five pieces is reloaded.
   - Tab A asks for "no". Tab B asks for "I am guilty" and cuts five pieces. A drops "no", and B's
     request and pieces are gone, though A never showed them.
   - A asks for "I am guilty" and cuts five pieces. B, still on the free bench, asks for the same
     words, and the pieces are gone. In one tab, asking again keeps them.
   - A cuts five pieces onto the free bench. B reuses TEN, and the bench has only t-e-n.
3. **After a success, the pieces that still show aren't saved as a bench.** Make "I am ten" in six
   pieces, and strike it out. The bench has all six and says "Squawk it!", but a reload empties it.
4. **Some damage brings no notice.** A transcripts save of `{"statements":null}` or `{}` opens with no
   statements and says nothing. README.md gives that limit for the words alone. The game writes neither.

Two limits that the owner has already settled are as README.md says. A save that's one byte short opens
at 0/8 three times, with the notice. A browser that was killed 1 s after a word was made lost that word,
and one that was killed after 12 s didn't.

### What the proofs permit

These slips were planted in a scratch copy, and `stet prove` passed with each. The committed program has
none of them. README.md is corrected in the next commit.

- Reuse also clears another case's bench, or its button also squawks.
- A restart also erases another case's words.
- A typed statement's words are put in reverse order.
- The total of pieces counts words.
- A recording's sounds come in reverse order, or its WAV file is silent and gives the wrong speed.
- A statement that's saved after a damaged one comes back at par, in place of the player's own splice.
  archive.tests and progress.tests pass with this too, since their damaged saves have only splices at par.
