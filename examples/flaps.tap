title First flaps
counts 4

step flap = brush ball!

routine
  1:     stamp!
  &2 &3: flap flap
  4:     heel-drop
