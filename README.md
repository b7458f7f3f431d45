# tapsteps

tapsteps lets tap students hear a routine that their teacher has written down. It turns the routine into sound, with each foot on its own side. It also follows the dancer's weight, and prints a count sheet that marks any strike that can't be made.

This short routine is in examples/flaps.tap:

```
title First flaps
counts 4

step flap = brush ball!

routine
  1:     stamp!
  &2 &3: flap flap
  4:     heel-drop
```

Build the program, and then run it on the routine:

```
stet build
tmp/main examples/flaps.tap --wav /tmp/flaps.wav --svg /tmp/flaps.svg
```

It saves the sound as a WAV file and the sheet as a picture, and then it prints the sheet:

```
First flaps
4 counts at 120 a minute, straight

bar  count  phrase  step       foot  strike     weight
  1  1              stamp!     R     stamp!     R
     1&             flap       L     brush      R
     2                         L     ball!      L
     2&             flap       R     brush      L
     3                         R     ball!      R
     4              heel-drop  R     heel-drop  R

Every strike can be danced.
```

Each row is one strike, and the last column says where the weight is after it. If you change `heel-drop` to `R brush`, that row is marked as impossible, because the right foot bears all the weight. There are longer routines in examples/, and examples/mistakes.tap has several such marks.

You can leave out `--wav` or `--svg`. `--tempo 70` replaces the routine's tempo, and `--mirror` puts the whole routine on the other side. The program refuses to save over the routine's file, but it can't tell which file that is if you pipe the routine in.

It exits with 0 if every strike can be danced, and with 1 if some are marked, in which case the files are still saved. It exits with 2 for a mistake in the routine's text or the options, and with 3 if output couldn't be written. If the sheet's reader goes away, as `head` does, it exits with 141.

## Writing a routine

A routine's file has its settings, its steps, its phrases and then the routine itself.

```
title Shuffles and flaps
tempo 120     # beats a minute
swing 2:1     # the "&" comes two thirds of the way through a beat
counts 8      # to a bar

step shuffle     = brush spank
step flap        = brush ball!
step ball-change = ball! other ball!

phrase basic
  &1 &2: shuffle ball-change
  &3:    flap
  4:     heel-drop

routine
  basic
  mirror basic
  &9: flap x4
```

The four settings are optional. Without them, a routine is straight, at 120, in bars of 8. `tempo`, `swing` and `counts` are for the whole routine, and are refused after the first `phrase` or `routine` line. A `title` can go anywhere. Define each step and phrase before you use it, and put `routine` last. A `#` starts a comment, except in a title. A lone carriage return doesn't end a line or a comment.

**Steps** are made of basic strikes and earlier steps. `!` after a strike takes all the weight onto its foot, and `+` shares it between both feet. `other` gives the next strike or step to the other foot.

| Strikes | What they are | The foot has to | Can take |
|-|-|-|-|
| `brush` `spank` `scuff` | forward, back, and with the heel | be free | |
| `toe` `ball` `heel` `stamp` | the tip, ball, heel or whole foot comes down | be free | `!` `+` |
| `heel-drop` `toe-drop` | a standing foot lowers its heel or toe | have weight on it | `!` |
| `hop` | see below | have weight on it | `!` |

A foot is free unless it bears all the weight. `hop!` is an ordinary hop, heard as it lands. A plain `hop` only leaves the floor: it's silent, and frees both feet until a strike lands it, within one count. It takes no count of its own, and has that of the sound or `rest` after it. So a pullback is `hop spank ball!`.

**Counts** come before a colon, one for each sound or `rest`. A beat divides as `1e&a`, as `1 trip let`, or by any fraction, as in `1(2/5)`. Syllables at the start of a word lead into its number, so `&3` is the "&" of 2, and then 3. Each phrase counts up from 1, and goes on past 8 to 9. For a phrase that starts on the 8 before, write `0`. Give a count twice, as in `1 1`, for two feet together.

A line can't count back: it's refused if its first number is lower than the last count used so far, by a strike, a rest, a repeat or a phrase. It can number that last count again, since a pickup falls there, as in `8&9` or `&8` after `8: rest`.

A word with no number follows the latest count, and a fraction isn't a number. A line that starts with such a word is refused if its first number is above the next unused count. So after count 2, `& 3` is fine, but `& 5` is refused: write `&5` for the "&" of 4, or give the `&` its own line for the "&" of 2.

**Swing** moves "e", "&" and "a", and a fraction whose bottom number, as written, is 2, 4, 8 and so on. So `(2/4)` is the "&", but `(3/6)`, `(3/12)` and triplets don't move. Both sheets put a fraction in its lowest terms, except that a swung routine keeps it as written if those would swing, as in `1(3/6)`. A routine is refused if its swing would carry a strike onto or past its neighbor, or would part two neighbors that are equal as written, as in `(3/6) &`.

**Feet** are inferred. A step starts on the free foot, or on the standing one if it starts with a hop or a drop. To choose, write `R shuffle` or `L flap`. From both feet, inferred drops all go to one foot, so a cramp roll needs `L` and `R`, or `other` partway through its step, as in `step cramp-roll = ball! other ball+ heel-drop other heel-drop`.

**Phrases** start with the right foot free, and keep their feet wherever they're used, until you `mirror` them. A phrase lasts through its last numbered count, so end it with `8: rest` if need be. Its count 1 falls on the next unused count. Phrases can use earlier phrases. A phrase's feet aren't inferred again, so they can be wrong where it's used, and are then marked.

**Repeats** end a line, as in `mirror basic x2` or `&1: flap x4`. A line of steps moves on by the counts that it numbers, and its feet are inferred again each time.

## Practice tracks

A practice track drills part of a routine. This one dances bar 2 four times, on alternate sides, at each of three tempos:

```
tmp/main examples/shim-sham.tap --bars 2 --loop 4 --alternate --count-in 4 --tempo 80,100,120 --wav /tmp/drill.wav
```

Each time through the bars is a pass, and all the passes at one tempo are a round. These options work alone or together, after any `--mirror`.

| Option | What it does |
|-|-|
| `--bars 3-4`, `--bars 3` | takes those bars whole, even if the routine ends partway through the last |
| `--loop N` | dances the bars, or else the routine's counts, 1 to 100 times without a break |
| `--alternate` | mirrors every second pass |
| `--count-in N` | clicks on the 1 to 16 counts before the first pass, under any pickup |
| `--click` | clicks on every count of the passes, higher on a bar's count 1 |
| `--tempo 80,100,120` | gives each of up to 20 tempos a round: the count-in, then every pass |
| `--nonstop` | runs each of several rounds straight into the next, with no empty bar and just one count-in |

**Bars.** A strike goes with the bar that it falls in, except for pickups. Syllables that lead into a number go with that number, and what comes before a phrase's or the routine's count 1 goes with that count 1. A step is never cut, and goes with its last strike.

**Passes.** Each pass's pickup falls in the end of the pass before, and feet aren't inferred again. Strikes are judged as if you danced the whole routine, with the passes in place of the bars. So weight carries in, and from pass to pass, and a final hop can be landed by what follows. Only the passes are shown, heard and counted.

**Rounds.** A round begins on the earliest of its first click, its pickup's beat and its first count. Without `--nonstop`, each but the last is followed by one empty bar at its own tempo, while you return to your starting weight. Both sheets show one round, with the routine's own bars and counts.

It exits with 2, and prints and saves nothing, for bars that run backwards, aren't in the routine or have no strike, and for a loop whose next pass wouldn't start after the last strike, both as written and as swung. A round has at most a million strikes and a million counts.

**Nonstop.** The tempo changes where a round's last count ends, and the next round is timed from the frame nearest that point. Its pickup falls in the end of the round before, and keeps the tempo of the count that it falls in. The line with the tempos ends with `, nonstop`. At one tempo, the option changes nothing.

A nonstop track is refused, as a loop is, if the next round wouldn't start after the last strike. It's also refused if any round would have other impossible strikes than the sheet marks, since weight carries from round to round, and the sheet shows only one. The message names the round and the strike. If your bars end on the wrong foot to begin again, try `--loop 2 --alternate`.

## What's proved, and what's only tested

`stet prove --thorough` checks the proofs, and `stet test --thorough --scripts` runs the tests.

### Proved

These hold for every routine and track that's accepted, once its text and options have been read.

- A strike is found impossible exactly when its foot doesn't meet the table above, or it's a plain `hop` that isn't landed within a count. So a foot that bears all the weight never brushes until a hop or a transfer frees it.
- Each sound goes on the next of its line's counts, and each repeat or phrase follows on from the counts before it. No line counts back, or changes the tempo, swing or bar length of the counts above it.
- When the routine is danced once, no step in its own lines is marked for starting on the wrong inferred foot.
- Mirroring a phrase changes every strike's foot and none of its counts or sounds, and mirroring it twice restores it exactly.
- Every pass has just the strikes that go with the chosen bars, judged in their place in the whole routine. Passes and nonstop rounds never overlap.
- Swing puts the "&" at just the ratio given, and never moves a beat, a triplet or any other fraction that isn't written in halves, quarters and so on.
- In each round, every strike on the sheet is scheduled once, on the audio frame nearest its exact time, unless it's a plain `hop` or impossible. Every click is on its nearest frame too. A nonstop change of tempo adds and loses no count.
- Each side of the mix has just its own foot's sounds and the clicks, and none is cut short.
- The printed sheet's table has a row for each strike, marked just if it's impossible. The verdict is "Every strike can be danced" just when no row is marked.

### Checked on each run

The program refuses to go on unless these hold.

- One foot doesn't make two sounds at once.
- Swing keeps the strikes in their written order, and keeps those on one moment together.
- Every nonstop round has just the impossible strikes that the sheet marks. Nothing is proved about weight from one round into the next, so this check is itself only tested.
- The system says that an output isn't the routine's file. It's proved that nothing is saved without that answer.

### Only tested

Take everything else as only tested, by examples and by comparing generated routines with simple models. That includes these jobs:

- It reads the text and the options, and accepts every good routine and track.
- It decides which syllables lead into a number, which foot is free when the weight is on both or neither, and which beat a round begins on.
- It makes the sounds, chooses the high clicks, and writes them to the WAV file.
- It prints the sheet's text, with its bars, counts, names and reasons, and gives the right messages and exit codes.
- It draws the picture, with the title and every name whole. The viewer chooses the font, so the picture leaves room for ones as wide as DejaVu Sans.

## Finding your way in the code

A routine goes through the modules of src/ in this order. NOTES.md has the rules that they must keep.

1. `routine` reads the text, with the help of `counts`, `steps`, `arrange` and `feet`.
2. `practice` makes the track that `plans` describes. `sections` chooses its bars, `loops` repeats them, `weight` judges the strikes, and `nonstop` checks the joins between rounds.
3. `rounds` and `timing` time the track, `schedule` lists what's heard, and `recording` mixes `sounds` into a `wav`.
4. `sheet` prints the count sheet. `layout` and `lettering` measure its picture, and `picture` draws it.

Most modules have their tests beside them. The tests of the whole command are in main.tests and command_*.tests, and the scripts in test/ run the built program.
