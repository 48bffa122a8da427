# The Parrot Denies Everything

The parrot says I CANNOT TALK. Cut its denials into runs of speech sounds, and splice them until it
confesses. There are three cases of eight words each, and a case's words add up to a confession that
you can play back or download, joins and all. The page synthesizes the voice itself.

    stet run --watch    # serves it at http://127.0.0.1:8080
    stet test           # needs Node 22.15 or later, and Chromium
    stet prove
    stet release        # writes the site to site/dist

It's written in Stet, whose pages are experimental. It has been tried only in Chromium.

## How to play

1. **Snip.** Click or tap the first and last sound of a run, or drag a mouse across it. A run can
   cross from one word to the next, which is where the best ones hide.
2. **Splice.** Pieces are joined on the bench, where you can reorder or remove them.
3. **Squawk it.** If the sounds match, the parrot denies everything at greater length, and that
   denial is a new strip for the next word.

A word made at par earns a ★, and any word in the confession can be clicked to try it again. Once a
case is closed, you can splice whatever you like from it. The ? button lists the sounds and keys.

## Its rules

These are proved, for calls that return:

- A splice is accepted exactly when its pieces come from the strips on offer, and their sounds, end
  to end, are the requested word's. Spelling has no part in it.
- Every word of a case can be made from the strips on offer when it's requested.
- Par is the true fewest pieces. Some splice has that many, and none has fewer.
- Making a new word moves the case on by one, there's a denial for every word to earn, and each
  denial of a case has more sounds than the one before.
- Trying a word again never loses a word or worsens a score.
- The tape that the voice follows for a splice has exactly that splice's sounds, and one join fewer
  than it has pieces.

A case's script is checked when the page is built, and one that breaks a rule stops the build.

These are only tested:

- Looking words up in the dictionary, and turning clicks, drags, taps and keys into cuts.
- That the page shows, judges and plays the right strips and pieces, and its totals, hints and
  messages.
- Saving, including with two tabs, damaged data and full storage.
- The synthesizer: every sound is audible and distinct, two vowels and two hisses are at the
  expected frequencies, a join is a click and a gap, and no denial clips. The WAV file is tested too.

The pronunciations were written by hand, and haven't been compared with another dictionary. The
voice was tuned from spectrograms, and nobody has yet judged it by ear.

## Where the brief was silent

- The accent is General American without stress, so the vowel of "cup" and the first of "alone" are
  one sound. A word has one pronunciation.
- The score counts pieces. Cutting copies a run, so the same one can be used twice.
- A splice that's over par still succeeds, and hints cost nothing.
- A word that's tried again has only the strips that it had at first, so its par never changes, and
  it earns the same denial. Each case starts afresh from two short denials.
- The browser keeps your best splice of each word, but not an unfinished one.

## The code

| In site/src | What it has |
|-|-|
| rules/ | Sounds, the dictionary, splices, par and scoring, with no vars or views. The scripts are in docket.stet |
| voice/ | Tapes, the formant synthesizer, the speaker and WAV files |
| game.stet, progress.stet, speech.stet | The state of play, what's saved, and what's being said |
| views/ | The page, with a style sheet beside most views |

It uses Stet's look, icons, sortable list, tabs, dialogs, tooltips, shortcuts and list keys. It leaves
out toasts, because a verdict has to stay beside its splice until that changes, and data_table,
because the key to the sounds is a short list with nothing to sort. Dragging along a strip marks a
range and moves nothing, so it doesn't use sortable's dragging.
