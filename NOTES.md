# Notes

## Rules that must always hold
1. Every impossible strike is marked on my sheet, and no possible one is, across a join as strictly as in a routine. So a foot that bears all my weight never brushes unless a hop or a transfer has freed it, and a nonstop track is refused if its rounds would have other marks than my sheet.
2. Every strike and click sounds on its exact fraction of a beat, as truly in the last bar as in the first. No join or change of tempo adds or loses a count, and no swing moves a fraction that I didn't write in halves, quarters, eighths and so on.
3. Mirroring a phrase swaps its feet and nothing else, and mirroring it twice restores it exactly.
4. I hear my left foot only on the left, and my right foot only on the right.
5. My routine's file is never overwritten.
6. No line goes back on the counts that I wrote above it. One that numbers a count before the last one used is refused, even where I only rested, and no tempo, swing or bar length ever changes them.
7. Every pass has just the strikes of my bars, on the same counts and feet, apart from mirroring. Danced once, they have just the marks that they have on the whole sheet.
8. I can read my whole title and every name in the picture.

## Other rules

### Weight and feet
- The dancer starts on both feet. Lifting one of two standing feet shifts all the weight to the other.
- From both feet, the foot that took weight less recently counts as the free one.
- An impossible strike is silent, moves no weight, and has no say in the feet after it. But a phrase can't see what follows it, so its feet are inferred as if a hop that's less than a count before its last strike does land.
- The count that a hop has to land within is measured as written, before any swing. `hop!` has already landed, so it frees nothing.
- Strikes on one count are judged in their written order, so a jump needs no written hop. `1 2 2: ball! ball+ ball+` can be danced.

### Counts and swing
- A line or a phrase has to start after the strike before it. So strikes on one count have to be on one line, and a pickup that overlaps a strike is refused. A line with no number and a phrase's pickup can fall on rests.
- A line that counts back is refused with its first number and the next unused count, ahead of any other mistake in how its counts fit. Only a word that can't be read is reported sooner.
- A swing with equal sides, such as 2:2, is straight, so there `(3/6)` is spelled "&".
- In a swung routine, `(3/6)` and `(6/12)` are one count. The printed sheet spells each as written, and the picture labels them with the first.
- Swing is checked against the strikes that the routine dances, so a rest or a phrase that isn't used is never refused for it.

### Bars, passes and rounds
- The sheets put the routine's pickup in bar 0.
- Only the syllables at the start of a word lead into a number. So the "&" of `4 &5` goes with 5, and the "&" of `4&5` or `4 & 5` goes with 4, unless its step ends later. A step that ends with a plain `hop` goes with the count of the sound or `rest` after it.
- A phrase that's only a pickup, at the very end of the routine, goes with the count after the last. If that begins a new bar, no `--bars` takes it.
- The starting weight is the weight just before the first strike that's shown. It's `air` if an earlier hop is still to land.
- Without `--bars`, a pass is just the routine's counts, even if they end partway through a bar. The click follows the routine's own counts, so it's high as each pass begins.
- The count-in is numbered back from the first pass, and is high wherever that gives a count 1. It and `--click` change only the WAV.
- Every round begins with an unmirrored pass, even with `--nonstop` after an odd number of passes. So `--alternate` does nothing to a single pass.
- With `--nonstop`, a pickup that's longer than a round reaches back through more than one.
- `--nonstop` changes the sheets only in the line with the tempos. A later round may start on another weight than they show, so long as it has the same marks.

### The picture
- A name that would run into another goes on the lowest line above it that has room, and the row grows to fit. Phrase names are above step names. The picture widens for a title, a name or a note that would run past its edge.
- A pickup has its own bar's row, above the pass that it leads into. Passes and their pickups are labeled only if there are several.
- With `--bars`, the starting weight is shaded from the start of the first row, even if that's a pickup's bar.

### Files
- The WAV is 16-bit at 44,100 frames a second. It starts with its first round, and runs to the end of the last count or the last sound.
- The WAV is saved before the picture, so it stays saved if `--svg` is then refused, as it is when both name one file. Neither can be a pipe or a terminal.
- An interrupted save keeps the old file, and may leave a hidden one beside it until the next save.

### Limits
- A tempo is a whole number from 1 to 1,000, each side of a swing is from 1 to 100, a bar has up to 16 counts, and a beat has up to 1,000 parts.
- Like a round, a step, a phrase or a routine has at most a million strikes and a million counts. A round's counts are those of its passes, without the count-in or a pickup.
- A WAV holds about 6 hours and 45 minutes, and a longer track is refused if `--wav` is given.
