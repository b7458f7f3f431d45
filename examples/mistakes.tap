title Spot the mistakes
tempo 100

step shuffle = brush spank
step flap    = brush ball!

# This ends with the weight on the right foot, which is the one that it starts with.
phrase travel
  &1 &2: shuffle flap
  3:     heel-drop
  4:     rest

routine
  travel x2     # The second one should have been mirrored.
  &9 10: flap R hop!
