title Waltz clog, with pullbacks and cramp rolls
tempo 112
counts 6

step shuffle     = brush spank
step flap        = brush ball!
step ball-change = ball! other ball!
step waltz-clog  = ball! other shuffle other ball-change
step paradiddle  = heel spank ball! heel-drop
step pullback    = hop spank ball!
step cramp-roll  = ball! other ball+ heel-drop other heel-drop

phrase clog
  1 &2 &3: waltz-clog

phrase finish
  1e&a:       paradiddle x2
  3 a4:       stamp! pullback
  5trip let6: cramp-roll

routine
  clog
  mirror clog
  finish
  clog
  mirror clog
  finish
