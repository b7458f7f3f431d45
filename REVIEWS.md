# Reviews

## 2027-01-08, at 85c9d69

I found no wrong mark, foot, count or sound, no panic, and nothing slow. There's one small bug, in the picture. In the inputs below, " / " stands for a new line.

### Bug
**The picture cuts off a long title.** This is only cosmetic.
- Input: `title Intermediate adults, spring term: time steps and the Shim Sham break / counts 4 / routine / 1: toe`, with `--svg`.
- Right answer: the whole title, as on the printed sheet. No limit is given for a title, and the picture does widen for a long list of tempos.
- What it did: in Chromium, the title ends at the picture's edge, with "the Shim Sha". About 60 characters fit with bars of up to 4 counts.

### For the owner to decide
1. **`--nonstop` refuses ordinary drills.** This is the open question in NOTES.md, and the ticket doesn't give this refusal. `examples/shim-sham.tap --bars 1 --tempo 80,100 --nonstop` exits with 2 and saves nothing, as do bars 2 and 3. The same join under `--loop 2` is accepted, with its strikes marked. Adding `--loop 2 --alternate` gets each of those bars accepted, but the message doesn't say so. A track is even refused when a later round has fewer mistakes: `counts 4 / routine / 1 2: R ball! rest / 5 6: R brush L ball!`, with `--bars 2 --tempo 80,100 --nonstop`.
2. **A setting inside a phrase, or partway through the routine, changes the whole routine without a warning.** `phrase slow / tempo 60 / 1 2: stamp! stamp! / routine / 1 2: stamp! stamp! / slow` plays all four counts at 60. A `swing 2:1` between two lines of the routine swings the earlier line too. Should those be refused?
3. **A space after a line's first "&" can move that strike by whole counts.** `routine / 1 2: stamp! stamp! / & 5: brush ball!` puts the brush on 2&, and exits with 0, where `&5` means 4&. That follows NOTES.md, but the two spellings give the same counts until a count is skipped, so a teacher may well use the spaced one.
4. **A routine that's piped in can be saved over.** `cat r.tap | tmp/main /dev/stdin --svg r.tap` replaces r.tap with the picture, and exits with 0. The program can't tell where a pipe's text came from, so rule 6 could only be kept here by refusing pipes. With `< r.tap`, it's refused.

### What I tried
- 24,000 random routines and options, against a model of my own in exact fractions. They had nested and mirrored phrases, pickups, hops, swing, bars, loops, clicks and nonstop rounds. About 9,800 were accepted, 3,300 of them nonstop. The exit codes, each row's count, foot, weight and mark, the WAV's length, and its samples on both sides at every strike and click all agreed. I read the code before I wrote the model.
- Routines that are only a pickup, a pickup that's longer than a round, two feet on one count, and hops across the edge of the bars.
- The gaps that README.md and NOTES.md name for a phrase's last hop and for a last phrase that's only a pickup. The first gave an extra mark, but only after a hop that was itself marked. The second was as NOTES.md says.
- Options that are out of range, repeated or malformed. Text with CRLF, a byte-order mark, markup, control characters or Chinese in it, a file cut short, and the sheet and a WAV as input.
- Outputs through links and other paths to the routine, both outputs on one file, and a full standard output.
- 300,000 lines, 50,000 phrases, 400,000 strikes on one line, a million impossible strikes, and 20 nonstop rounds of a million strikes. The slowest took 14 s, and none took over 1 GB.
- I looked at four pictures. I didn't listen to any sound.
