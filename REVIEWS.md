# Reviews

## 2027-01-08, at 85c9d69

I found no wrong mark, foot, count or sound, no panic, and nothing slow. There's one small bug, in the picture. In the inputs below, " / " stands for a new line.

### Bug
**The picture cuts off a long title.** This is only cosmetic.
- Input: `title Intermediate adults, spring term: time steps and the Shim Sham break / counts 4 / routine / 1: toe`, with `--svg`.
- Right answer: the whole title, as on the printed sheet. No limit is given for a title, and the picture does widen for a long list of tempos.
- What it did: in Chromium, the title ends at the picture's edge, with "the Shim Sha". About 60 characters fit with bars of up to 4 counts.

### For the owner to decide
1. **`--nonstop` refuses ordinary drills.** This is the open question in NOTES.md, and the ticket doesn't give this refusal. `examples/shim-sham.tap --bars 1 --tempo 80,100 --nonstop` exits with 2 and saves nothing, as do bars 2 and 3. The same join under `--loop 2` is accepted, with its strikes marked. Adding `--loop 2 --alternate` gets each of those bars accepted, but the message doesn't say so. A track is even refused when a later round has fewer mistakes: `counts 4 / routine / 1 2: R ball! rest / 5 6: R brush L ball!`, with `--bars 2 --tempo 80,100 --nonstop`.
2. **A setting inside a phrase, or partway through the routine, changes the whole routine without a warning.** `phrase slow / tempo 60 / 1 2: stamp! stamp! / routine / 1 2: stamp! stamp! / slow` plays all four counts at 60. A `swing 2:1` between two lines of the routine swings the earlier line too. Should those be refused?
3. **A space after a line's first "&" can move that strike by whole counts.** `routine / 1 2: stamp! stamp! / & 5: brush ball!` puts the brush on 2&, and exits with 0, where `&5` means 4&. That follows NOTES.md, but the two spellings give the same counts until a count is skipped, so a teacher may well use the spaced one.
4. **A routine that's piped in can be saved over.** `cat r.tap | tmp/main /dev/stdin --svg r.tap` replaces r.tap with the picture, and exits with 0. The program can't tell where a pipe's text came from, so rule 6 could only be kept here by refusing pipes. With `< r.tap`, it's refused.

### What I tried
- 24,000 random routines and options, against a model of my own in exact fractions. They had nested and mirrored phrases, pickups, hops, swing, bars, loops, clicks and nonstop rounds. About 9,800 were accepted, 3,300 of them nonstop. The exit codes, each row's count, foot, weight and mark, the WAV's length, and its samples on both sides at every strike and click all agreed. I read the code before I wrote the model.
- Routines that are only a pickup, a pickup that's longer than a round, two feet on one count, and hops across the edge of the bars.
- The gaps that README.md and NOTES.md name for a phrase's last hop and for a last phrase that's only a pickup. The first gave an extra mark, but only after a hop that was itself marked. The second was as NOTES.md says.
- Options that are out of range, repeated or malformed. Text with CRLF, a byte-order mark, markup, control characters or Chinese in it, a file cut short, and the sheet and a WAV as input.
- Outputs through links and other paths to the routine, both outputs on one file, and a full standard output.
- 300,000 lines, 50,000 phrases, 400,000 strikes on one line, a million impossible strikes, and 20 nonstop rounds of a million strikes. The slowest took 14 s, and none took over 1 GB.
- I looked at four pictures. I didn't listen to any sound.

## 2027-01-08, second review, at 7cd83a9

I looked where the review above didn't: at fractions written other ways, the picture's contents, and saves that fail or are interrupted. I found three small bugs, and no panic or lost data. The code hasn't changed since that review, so its bug and its questions still stand.

### Bugs
**1. Swing moves one of six even strikes, though README.md says that sixths don't move.**
- Input: `tempo 60 / swing 3:2 / routine / 1 (1/6) (2/6) (3/6) (4/6) (5/6) 2: ball! ball! ball! ball! ball! ball! ball!`, with `--wav`.
- Right answer: a strike every 7,350 frames, with the fourth on 22,050. README.md lists "Beats, triplets, fifths, sixths and all other fractions don't move" as proved.
- What it did: it put the fourth on frame 26,460, a tenth of a second late, left the others alone, and exited with 0. The sheet calls that count `1&`. With `swing 2:1` or `3:1`, it refuses the line, with "'let' no longer comes after '&'", though neither was written. So a swung routine can't have six even strikes in a beat.
- A test expects `(3/6)` to sound as "&", so the owner may prefer to keep the sound and correct README.md.

**2. The picture prints step names on top of each other.** This is only cosmetic.
- Input: `swing 2:1 / routine / 1&a2: ball! heel-drop toe-drop heel-drop`, with `--svg`.
- Right answer: four names that can be read, as on the printed sheet.
- What it did: in Chromium, the last "heel-drop" is printed over the end of "toe-drop".

**3. A plain `hop` before a `rest` doesn't have the count that NOTES.md gives it.**
- Input: `routine / 1 2 3 4: ball! hop rest rest ball!`.
- Right answer: by NOTES.md, the hop "has the count of the sound after it", which is 4, so nothing is marked. That's what `1 4: ball! hop ball!` gives.
- What it did: it put the hop on 2, marked it impossible, and exited with 1.
- Tests use `hop rest` in this way, and it's a fair reading, so it may be NOTES.md that should change.

### For the owner to decide
1. **From both feet, every inferred drop goes to the same foot.** A cramp roll written as `routine / 1e&a: ball! ball+ heel-drop heel-drop` drops the left heel twice, and exits with 0. So does ending it with `change`, where `step change = other heel-drop`, since `other` does nothing at the start of a step whose foot is inferred. Dropping both heels together, as in `routine / 1 1: ball+ ball+ / 2 2: heel-drop heel-drop`, is refused with "the left foot has two sounds on 2". This follows NOTES.md, and writing `L` and `R` gets round it. Should such drops alternate?
2. **With `--bars`, the picture shades the starting weight across the whole of the pickup's bar.** For `examples/shim-sham.tap --bars 2`, the row for bar 1 has the weight on the right throughout. In the routine, it's on the left from 3 to 5 and from 5& to 7. Should the shading start at the pickup, as it does for later passes?
3. **A comment can swallow the next line.** If a comment ends with a lone carriage return or U+2028, which some editors show as a new line, what follows is dropped without a warning. `printf 'routine\n1 2: ball! ball! # a\r3 4: toe toe\n5: toe\n'` gives a sheet with nothing on 3 or 4, and exits with 0.
4. **A run that's refused can still replace the WAV.** `tmp/main r.tap --wav a.wav --svg r.tap` exits with 2 and keeps the routine, but has already saved over a.wav.
5. **Interrupting a save leaves a hidden file.** SIGINT, 1.5 s into `examples/shim-sham.tap --tempo 1 --loop 10 --wav big.wav`, kept the old big.wav, but left 568 MB in `.big.wav.….saving~`. The next save of big.wav removes it. That's how Stet's library saves.

### What I tried
- About 3,700 random routines, checked against the program's own other answers, with no model of the weight. All of these agreed:
  - In 13,000 pictures, with bars and loops, each symbol's pass, bar, place, foot and mark, the shading after it, and the notes matched the printed sheet.
  - `--mirror` swapped the sheet's feet and the WAV's sides, sample for sample.
  - In 5,900 tracks, two nonstop rounds of `--loop 2` at the same tempo had just the samples of `--loop 4`, with clicks and a count-in.
  - Taking each bar alone gave every row of the whole sheet just once, except in routines that are only a pickup, which have no bar.
- 12,000 routines with words dropped, doubled or replaced. Each exited with 0, 1 or 2.
- Saves that hit a file size limit or got SIGINT, SIGTERM or SIGKILL, which all kept the old file. Four saves of one file at once left one whole WAV.
- Outputs to a folder, a named pipe, `/dev/stdout`, a dangling link and odd paths to the routine, and a closed standard output. Text with a no-break space or in Latin-1 was refused.
- I looked at five pictures. I didn't listen to any sound, or try the largest inputs again.
