title The Shim Sham, first step
tempo 144
swing 2:1

step step        = ball!
step shuffle     = brush spank
step ball-change = ball! other ball!

# The Shim Sham starts on 8, which is written as 0.
phrase shim-sham
  0&1:     shuffle step
  2&3:     shuffle step
  4&5&:    shuffle ball-change
  6&7:     shuffle step
  8:       rest

phrase break
  0 1:     stamp! toe
  2 3:     step hop!
  &5:      step hop!
  &6 7:    step ball+ ball+
  8:       rest

routine
  shim-sham
  mirror shim-sham
  shim-sham
  mirror break
