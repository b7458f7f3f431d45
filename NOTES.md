# Notes

## Open questions
None.

## Rules that must always hold
1. A foot that bears all my weight never brushes, unless a hop or a transfer has freed it.
2. Every impossible strike is marked on my sheet, and no possible one is.
3. Every strike sounds on its exact fraction of a beat, as truly in the last bar as in the first.
4. Mirroring a phrase swaps its feet and nothing else, and mirroring it twice restores it exactly.
5. I hear my left foot only on the left, and my right foot only on the right.
6. My routine's file is never overwritten.
7. A line that numbers a count before the last one used is always refused, even where I only rested.

## Other rules
- A phrase keeps its side. Its feet are inferred once, with the right foot free at its start, and only `mirror` changes them.
- An impossible strike is silent, and moves no weight.
- A hop has to land within one count, as written and before any swing. `hop!` has already landed, so it frees nothing.
- Strikes on one count are judged in their written order, so a jump needs no written hop. `1 2 2: ball! ball+ ball+` can be danced.
- Swing leaves triplets alone. It moves only halves, quarters, eighths and so on of a beat.
- The dancer starts on both feet. Lifting one of two standing feet shifts all the weight to the other.
- From both feet, the foot that took weight less recently counts as the free one.
- A hop that nothing lands has no say in the feet after it. But a phrase can't see what follows it, so its feet are inferred as if a hop that's less than a count before its last strike does land.
- Strikes on the same count have to be on one line. One foot can't make two sounds at once.
- A line or a phrase has to start after the strike before it, so a pickup that overlaps is refused.
- A line that counts back is refused with its first number and the next unused count, ahead of any other mistake in how its counts fit. Only a word that can't be read is reported sooner.
- A line with no number and a phrase's pickup can fall on rests.
- A swing that would carry an "e", "&" or "a" onto or past a neighboring triplet is refused.
- The WAV is 16-bit at 44,100 frames a second. It starts on count 1, or on a pickup's beat, and runs to the end of the last count or the last sound. The sheet puts a pickup in bar 0.
- A tempo is a whole number from 1 to 1,000, each side of a swing is from 1 to 100, a bar has up to 16 counts, and a beat has up to 1,000 parts.
- A step, a phrase or a routine has at most a million strikes and a million counts. A WAV holds about 6 hours and 45 minutes, and a longer one is refused.
- If `--wav` and `--svg` name one file, the WAV is saved and the picture is refused. Neither can be a pipe or a terminal.
