# tapsteps

Turns a written tap routine into sound, with each foot on its own side. It follows the dancer's weight, and its count sheet marks the strikes that can't be made.

    stet build
    tmp/main examples/shim-sham.tap --wav /tmp/shim-sham.wav --svg /tmp/shim-sham.svg
    tmp/main examples/waltz-clog.tap --tempo 70 --mirror
    tmp/main examples/mistakes.tap

It always prints the count sheet. `--wav` saves the sound, and `--svg` saves the sheet as a picture. `--tempo` replaces the routine's tempo, and `--mirror` puts the whole routine on the other side.

It exits with 0 if every strike can be danced, 1 if some are marked (the files are still saved), 2 for a mistake in the routine's text or the options, and 3 if output couldn't be written.

## Writing a routine

```
title Shuffles and flaps
tempo 120     # beats a minute
swing 2:1     # the "&" comes two thirds of the way through a beat
counts 8      # to a bar

step shuffle     = brush spank
step flap        = brush ball!
step ball-change = ball! other ball!

phrase basic
  &1 &2: shuffle ball-change
  &3:    flap
  4:     heel-drop

routine
  basic
  mirror basic
  &9: flap x4
```

The four settings are optional. Without them, a routine is straight, at 120, in bars of 8. Define each step and phrase before you use it, and put `routine` last.

**Steps** are made of basic strikes and earlier steps. `!` after a strike takes all the weight onto its foot, and `+` shares it between both feet. `other` gives the next strike or step to the other foot.

| Strikes | What they are | The foot has to | Can take |
|-|-|-|-|
| `brush` `spank` `scuff` | forward, back, and with the heel | be free | |
| `toe` `ball` `heel` `stamp` | the tip, ball, heel or whole foot comes down | be free | `!` `+` |
| `heel-drop` `toe-drop` | a standing foot lowers its heel or toe | have weight on it | `!` |
| `hop` | see below | have weight on it | `!` |

A foot is free unless it bears all the weight. `hop!` is an ordinary hop, heard as it lands. A plain `hop` only leaves the floor: it's silent, takes no count, and frees both feet until a strike lands it, within one count. So a pullback is `hop spank ball!`.

**Counts** come before a colon, one for each sound or `rest`. A beat divides as `1e&a`, as `1 trip let`, or by any fraction, as in `1(2/5)`. Syllables at the start of a word lead into its number, so `&3` is the "&" of 2, and then 3. Each phrase counts up from 1, and goes on past 8 to 9. For a phrase that starts on the 8 before, write `0`. Give a count twice, as in `1 1`, for two feet together.

**Feet** are inferred. A step starts on the free foot, or on the standing one if it starts with a hop or a drop. To choose, write `R shuffle` or `L flap`.

**Phrases** start with the right foot free, and keep their feet wherever they're used, until you `mirror` them. A phrase lasts through its last numbered count, so end it with `8: rest` if need be. Its count 1 falls on the next unused count. Phrases can use earlier phrases.

**Repeats** end a line, as in `mirror basic x2` or `&1: flap x4`. A line of steps moves on by the counts that it numbers, and its feet are inferred again each time.

## What's proved, and what's only tested

These are proved for every list of strikes:
- Once a `!` has put all the weight on a foot, every brush, spank or scuff of that foot is found impossible, until there's a hop into the air or a transfer onto the other foot. Meanwhile, the other foot's are all allowed.
- An impossible strike is never scheduled to sound. Each strike that's heard is scheduled once, for its own foot, on the audio frame nearest to its exact swung time, however late in the routine it comes.
- Swing puts the "&" at just the ratio given, and doesn't move beats or triplets.
- Mirroring a phrase changes every strike's foot, and none of its counts or sounds. Mirroring it twice restores it exactly.
- If either foot could make a step's first strike, the inferred one can, going by the weight that was worked out within that phrase.

These are only tested:
- The other weight rules (drops, shared weight and landing in time), against a model.
- Reading the notation, expanding repeats, placing phrases, and where swing puts "e" and "a".
- Mixing the schedule into the WAV's two channels. One test checks every strike of a ten-minute recording against exact fractions.
- The sounds, both forms of the sheet, and that the routine's file isn't overwritten.

That swing keeps the strikes in their written order is checked on every run.
