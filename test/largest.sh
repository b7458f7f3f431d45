#!/bin/sh
# Runs the built program on routines at the limit of a million strikes.
set -e

printf 'tempo 1000\nstep p = heel spank ball! heel-drop\nroutine\n1e&a: p x250000\n' > full
"$PROGRAM" full --svg full.svg > out
[ "$(tail -n 1 out)" = 'Every strike can be danced.' ]
[ "$(grep -o '<circle' full.svg | wc -l)" -eq 1000000 ]

# Fifty passes make a round of a million strikes, with the rest of the routine still to follow.
"$PROGRAM" full --bars 2-626 --loop 50 --svg full.svg > out
[ "$(head -n 1 out)" = '250,000 counts at 1000 a minute, straight' ]
[ "$(grep -o '<circle' full.svg | wc -l)" -eq 1000000 ]

# The weight is followed through twenty nonstop rounds of a million strikes.
"$PROGRAM" full --tempo "$(seq -s , 981 1000)" --nonstop > out
head -n 1 out | grep -q '^250,000 counts at 981, .*, 1000 a minute, straight, nonstop$'

# Twenty rounds of a million clicks are refused before they're made.
printf 'routine\n1000000: toe\n' > long
code=0
"$PROGRAM" long --click --tempo "$(seq -s , 981 1000)" --wav long.wav 2> err || code=$?
[ "$code" = 2 ]
grep -qF 'the track is too long for a WAV file' err

echo '250001: toe' >> full
code=0
"$PROGRAM" full 2> err || code=$?
[ "$code" = 2 ]
grep -qF 'line 5: this makes more than 1,000,000 strikes' err

# Half a million hops that never land, all on one count, once took minutes.
echo 'step s0 = hop' > hops
for n in $(seq 19); do echo "step s$n = s$((n - 1)) s$((n - 1))"; done >> hops
printf 'routine\n1: s19 toe\n' >> hops
code=0
timeout 60 "$PROGRAM" hops > out 2> err || code=$?
[ "$code" = 1 ]
[ "$(tail -n 1 out)" = '524,288 impossible strikes.' ]

# A million names on one count each get a line of the picture.
{ printf 'routine\n1:'; yes ' hop' | head -n 999999 | tr -d '\n'; echo ' toe'; } > names
code=0
timeout 60 "$PROGRAM" names --svg names.svg > out 2> err || code=$?
[ "$code" = 1 ]
[ "$(grep -o "class='step' x='60' y='[-0-9]*'" names.svg | uniq | wc -l)" -eq 1000000 ]
