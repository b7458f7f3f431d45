# tapsteps

Turns a written tap routine into sound, with each foot on its own side. It follows the dancer's weight, and its count sheet marks the strikes that can't be made.

    stet build
    tmp/main examples/shim-sham.tap --wav /tmp/shim-sham.wav --svg /tmp/shim-sham.svg
    tmp/main examples/waltz-clog.tap --tempo 70 --mirror
    tmp/main examples/mistakes.tap
    tmp/main examples/shim-sham.tap --bars 2 --loop 4 --alternate --count-in 4 --tempo 80,100,120 --wav /tmp/drill.wav

It prints the count sheet, once any files have been saved. `--wav` saves the sound, and `--svg` saves the sheet as a picture. `--tempo` replaces the routine's tempo, and `--mirror` puts the whole routine on the other side.

It exits with 0 if every strike can be danced, 1 if some are marked (the files are still saved), 2 for a mistake in the routine's text or the options, and 3 if output couldn't be written. If the sheet's reader goes away, as `head` does, it's 141.

## Writing a routine

```
title Shuffles and flaps
tempo 120     # beats a minute
swing 2:1     # the "&" comes two thirds of the way through a beat
counts 8      # to a bar

step shuffle     = brush spank
step flap        = brush ball!
step ball-change = ball! other ball!

phrase basic
  &1 &2: shuffle ball-change
  &3:    flap
  4:     heel-drop

routine
  basic
  mirror basic
  &9: flap x4
```

The four settings are optional. Without them, a routine is straight, at 120, in bars of 8. `tempo`, `swing` and `counts` are for the whole routine, and are refused after the first `phrase` or `routine` line. A `title` can go anywhere. Define each step and phrase before you use it, and put `routine` last. A `#` starts a comment, except in a title. A lone carriage return doesn't end a line or a comment.

**Steps** are made of basic strikes and earlier steps. `!` after a strike takes all the weight onto its foot, and `+` shares it between both feet. `other` gives the next strike or step to the other foot.

| Strikes | What they are | The foot has to | Can take |
|-|-|-|-|
| `brush` `spank` `scuff` | forward, back, and with the heel | be free | |
| `toe` `ball` `heel` `stamp` | the tip, ball, heel or whole foot comes down | be free | `!` `+` |
| `heel-drop` `toe-drop` | a standing foot lowers its heel or toe | have weight on it | `!` |
| `hop` | see below | have weight on it | `!` |

A foot is free unless it bears all the weight. `hop!` is an ordinary hop, heard as it lands. A plain `hop` only leaves the floor: it's silent, and frees both feet until a strike lands it, within one count. It takes no count of its own, and has that of the sound or `rest` after it. So a pullback is `hop spank ball!`.

**Counts** come before a colon, one for each sound or `rest`. A beat divides as `1e&a`, as `1 trip let`, or by any fraction, as in `1(2/5)`. Syllables at the start of a word lead into its number, so `&3` is the "&" of 2, and then 3. Each phrase counts up from 1, and goes on past 8 to 9. For a phrase that starts on the 8 before, write `0`. Give a count twice, as in `1 1`, for two feet together.

A line can't count back: it's refused if its first number is lower than the last count used so far, by a strike, a rest, a repeat or a phrase. It can number that last count again, since a pickup falls there, as in `8&9` or `&8` after `8: rest`.

A word with no number follows the latest count, and a fraction isn't a number. A line that starts with such a word is refused if its first number is above the next unused count. So after count 2, `& 3` is fine, but `& 5` is refused: write `&5` for the "&" of 4, or give the `&` its own line for the "&" of 2.

**Swing** moves "e", "&" and "a", and a fraction whose bottom number, as written, is 2, 4, 8 and so on. So `(2/4)` is the "&", but `(3/6)`, `(3/12)` and triplets don't move. Both sheets put a fraction in its lowest terms, except that a swung routine keeps it as written if those would swing, as in `1(3/6)`. A routine is refused if its swing would carry a strike onto or past its neighbor, or would part two neighbors that are equal as written, as in `(3/6) &`.

**Feet** are inferred. A step starts on the free foot, or on the standing one if it starts with a hop or a drop. To choose, write `R shuffle` or `L flap`. From both feet, inferred drops all go to one foot, so a cramp roll needs `L` and `R`, or `other` partway through its step, as in `step cramp-roll = ball! other ball+ heel-drop other heel-drop`.

**Phrases** start with the right foot free, and keep their feet wherever they're used, until you `mirror` them. A phrase lasts through its last numbered count, so end it with `8: rest` if need be. Its count 1 falls on the next unused count. Phrases can use earlier phrases.

**Repeats** end a line, as in `mirror basic x2` or `&1: flap x4`. A line of steps moves on by the counts that it numbers, and its feet are inferred again each time.

## Practice tracks

These options work alone or together, after any `--mirror`.

| Option | What it does |
|-|-|
| `--bars 3-4`, `--bars 3` | takes those bars whole, even if the routine ends partway through the last |
| `--loop N` | dances the bars, or else the routine's counts, 1 to 100 times without a break |
| `--alternate` | mirrors every second pass |
| `--count-in N` | clicks on the 1 to 16 counts before the first pass, under any pickup |
| `--click` | clicks on every count of the passes, higher on a bar's count 1 |
| `--tempo 80,100,120` | gives each of up to 20 tempos a round: the count-in, then every pass |
| `--nonstop` | runs each of several rounds straight into the next, with no empty bar and just one count-in |

**Bars.** A strike goes with the bar that it falls in, except for pickups. Syllables that lead into a number go with that number, and what comes before a phrase's or the routine's count 1 goes with that count 1. A step is never cut, and goes with its last strike.

**Passes.** Each pass's pickup falls in the end of the pass before, and feet aren't inferred again. Strikes are judged as if you danced the whole routine, with the passes in place of the bars. So weight carries in, and from pass to pass, and a final hop can be landed by what follows. Only the passes are shown, heard and counted.

**Rounds.** A round begins on the earliest of its first click, its pickup's beat and its first count. Without `--nonstop`, each but the last is followed by one empty bar at its own tempo, while you return to your starting weight. Both sheets show one round, with the routine's own bars and counts.

It exits with 2, and prints and saves nothing, for bars that run backwards, aren't in the routine or have no strike, and for a loop whose next pass wouldn't start after the last strike, both as written and as swung. A round has at most a million strikes and a million counts.

**Nonstop.** The tempo changes where a round's last count ends, and the next round is timed from the frame nearest that point. Its pickup falls in the end of the round before, and keeps the tempo of the count that it falls in. The line with the tempos ends with `, nonstop`. At one tempo, the option changes nothing.

A nonstop track is refused, as a loop is, if the next round wouldn't start after the last strike. It's also refused if any round would have other impossible strikes than the sheet marks, since weight carries from round to round, and the sheet shows only one. The message names the round and the strike. If your bars end on the wrong foot to begin again, try `--loop 2 --alternate`.

## What's proved, and what's only tested

The proofs begin once the routine's text and the options have been read. Reading them and passing them on is only tested, as is the wording of the messages. No proof says that every good routine and track is accepted, so that's only tested too.

**Weight.** Proved for every list of strikes:
- A foot comes to bear all the weight in just three ways: by a `!`, by landing a hop with a `+`, or when the other lifts from a stance on both. From then on, its every brush, spank or scuff is found impossible, until there's a hop into the air or a transfer onto the other foot. Meanwhile, the other foot's are all allowed.
- A strike is found impossible exactly when its foot doesn't meet the table above, or it's a plain `hop` that doesn't land in time. To land in time, it needs a toe, ball, heel or stamp that takes weight at most one count later, as written and before any swing. So once the dancer leaves the floor, a strike that can be danced brings them down within a count.

The reason that's given for each impossible strike is only tested.

**Settings.** It's proved that no line after a `phrase` or `routine` line changes the tempo, the swing or the bar's length. That a late setting is refused, and not just ignored, is only tested.

**Counts and feet.** Proved for every line that's accepted:
- No number on the line is lower than the last count used before it, even if only a rest used that count.
- Nothing on the line is more than a count before its first number, so a loose `&` can't fall whole counts early.
- Each sound goes on the next of its line's counts, and each repeat moves on by the counts that the line numbers. Each step is on the foot that was written, or else on the one that's inferred after all the strikes before it in that phrase or routine.
- When the routine is danced once, no step in its own lines starts on an inferred foot that can't make the strike, even after another mistake. The same goes for a phrase that's danced alone from both feet, until any plain `hop` less than a count before its last strike. Feet aren't inferred again, so an inferred foot can still be wrong where a phrase is used, in a loop, or in a later nonstop round.
- A phrase starts on the next unused count, in the routine or in another phrase. Each repeat follows the last, with its pickup before it and the same feet. Strikes that were already placed don't move.
- Mirroring a phrase changes every strike's foot, and none of its counts or sounds. Mirroring it twice restores it exactly.

That one foot doesn't make two sounds at once is checked on every run. It's proved that the routine and every phrase, used or not, have passed this check. It's proved too that the check fails just when one foot sounds twice among neighboring strikes on one count.

These are only tested: reading `mirror`, `x4` and step definitions, that strikes on one count are always neighbors, which other lines are refused, and which foot counts as the free one when the weight is on both or neither. Besides examples, generated routines with pickups, repeats, mirrors and phrases within phrases are compared with a model.

**Bars and passes.** Proved:
- Every strike of a step goes with the count of the step's last strike, or with the next count if that's on a syllable that leads into it. Nothing goes with a count before its phrase's or the routine's count 1.
- Bars are taken whole. They're refused just when they run backwards, aren't in the routine, have no strike or make more than a million counts.
- Every pass has just the strikes that go with those bars, on the same counts and feet, apart from mirroring. They're judged by the rules of weight above, in the whole routine with the passes in place of the bars. Danced once, they have just the marks that they have on the whole sheet.
- The check on a loop fails just when its passes overlap, as written or as swung, or make more than a million strikes or counts. In a loop that's accepted, no strike is heard before the one that it follows.
- In a nonstop track that's accepted, each round starts after the last strike of the one before, as written and as swung.

Nothing is proved about weight from one nonstop round into the next. On every run, the program checks that each round has just the impossible strikes that the sheet marks. That check is only tested, against a model that judges all the rounds as one routine. These are only tested too: which syllables lead into a number, and the starting weight.

**Sound.** Proved for every routine and track that's accepted:
- Swing puts the "&" at just the ratio given, and the "e" and "a" halfway to it and from it. Finer halves keep their place in proportion. Beats, triplets, fifths, sixths and all other fractions don't move, whatever their lowest terms are. That the reader knows whether the routine is swung, and how fractions are spelled, are only tested.
- Every strike on the sheet is scheduled once in each round, including `hop!`. Only a plain `hop` and the marked strikes are left out. Each is scheduled on the audio frame nearest to its exact swung time, however late in the round it comes. A nonstop round's pickup is timed as part of the round that it falls in.
- Each count of the count-in has one click, on its nearest frame, and so does each count of the passes with `--click`. With `--nonstop`, only the first round has the count-in. There are no other clicks.
- Each round after the first is timed from the frame nearest to the end of the empty bar before it. With `--nonstop`, its first count is on the frame nearest to the end of the last count before it.
- No count of a nonstop track is added or lost: from each count of a round to the next, even across a change of tempo, there's one beat at that round's tempo, to within a frame.
- On every frame, the mix's left side is the sum of the left foot's sounds that are ringing then, and its right side is the sum of the right foot's. Any click is added to both. No sound or click is cut short, by another or by the end of the recording.
- Each frame is encoded with its left sample first, and silence stays silent.

These are only tested: the beat that each round begins on (apart from later nonstop rounds), which clicks are high, the sounds themselves, how loud levels are limited, the WAV's header, and that the encoded frames reach the file. One test checks every strike of a ten-minute recording against exact fractions, and another checks every strike and click of some practice tracks. That swing keeps the strikes in their written order, and those on one moment together, is checked on every run.

**The sheets.** Proved:
- The sound and both sheets start from the same strikes and marks: those of one round's passes. Without `--bars` or `--loop`, that's the whole routine.
- The printed sheet's table has one row for each strike, with its foot, and with a mark just if it's impossible. The verdict is "Every strike can be danced" just when none of those strikes is impossible. With `--bars`, it says nothing about the other bars.
- The picture's symbol for a strike is given the style for impossible ones just if it's impossible.

These are only tested, by reading both sheets back for generated routines and tracks: turning the table into text, the passes, bars and counts, the number of impossible strikes, that each symbol is drawn once and in the right place, and the picture's crosses and notes. The exit code, the headings, the phrase and step names, the pickups' labels, and the weight's column and shading are only tested by examples.

That the picture's title and names are whole, inside it and clear of other words is only tested, on generated routines and in Chromium if it's installed. The viewer chooses the font, so the picture leaves room for ones as wide as DejaVu Sans.

**Your routine's file.** Before each output is saved, the system is asked whether it's the routine's file, so this rule is checked on every run. It's proved that nothing is saved unless the answer was no, and that the program changes files in no other way. That links to the routine are recognized is only tested. If you pipe the routine in, the program can't tell which file it came from, and doesn't protect that file.
