// How the command reads settings, counts, hops and fractions.
import server/scenarios { CommandResult, read_file }
import ./command { refusal_of, run_on, with_tool }

test "a title can come after the routine line" with scenarios {
  stdout = """
    As before
    2 counts at 90 a minute, straight

    bar  count  phrase  step    foot  strike  weight
      1  1              stamp!  R     stamp!  R
         2              stamp!  L     stamp!  L

    Every strike can be danced.

    """
  with_tool(() => {
    text = "step flap = brush ball!\ntempo 90\nroutine\n  title As before\n  1 2: stamp! stamp!"
    expect run_on(text) == CommandResult { stdout }
  })
}

test "a setting in a phrase, or partway through the routine, is refused" with scenarios {
  slow = "phrase slow\n  tempo 60\n  1 2: stamp! stamp!\nroutine\n  1 2: stamp! stamp!\n  slow\n"
  swung = "routine\n  1&2: stamp! stamp! stamp!\n  swing 2:1\n  3&4: stamp! stamp! stamp!\n"
  advice = "is for the whole routine, so it goes above the first 'phrase' or 'routine' line"
  with_tool(() => {
    expect refusal_of(slow) == "line 2: 'tempo' {advice}"
    expect refusal_of(swung) == "line 3: 'swing' {advice}"
  })
}

test "a line that counts back over a wait is refused, and nothing is saved" with scenarios {
  with_tool(() => {
    expect refusal_of("phrase wait\n  8: rest\nroutine\n  wait\n  1 2: stamp! stamp!\n")
      == "line 5: this goes back to 1, but the next unused count is 9"
  })
}

test "a pickup can fall on the last count of a wait" with scenarios {
  stdout = """
    9 counts at 120 a minute, straight

    bar  count  phrase  step     foot  strike  weight
      1  8              shuffle  R     brush   L
         8&                      R     spank   L
      2  1              ball!    R     ball!   R

    Every strike can be danced.

    """
  with_tool(() => {
    wait = "step shuffle = brush spank\nphrase wait\n  8: rest\n"
    expect run_on("{wait}routine\n  wait\n  8&9: shuffle ball!\n") == CommandResult { stdout }
  })
}

test "a loose \"&\" follows the latest count, and a joined one leads into its number"
    with scenarios {
  text = """
    step flap = brush ball!
    routine
      1 2: stamp! stamp!
      & 3: flap
      &5: flap
      6 & 8: stamp! flap
    """
  stdout = """
    8 counts at 120 a minute, straight

    bar  count  phrase  step    foot  strike  weight
      1  1              stamp!  R     stamp!  R
         2              stamp!  L     stamp!  L
         2&             flap    R     brush   L
         3                      R     ball!   R
         4&             flap    L     brush   R
         5                      L     ball!   L
         6              stamp!  R     stamp!  R
         6&             flap    L     brush   R
         8                      L     ball!   L

    Every strike can be danced.

    """
  with_tool(() => { expect run_on(text) == CommandResult { stdout } })
}

test "a loose \"&\" before a later count is refused" with scenarios {
  with_tool(() => {
    expect refusal_of("routine\n  1 2: stamp! stamp!\n  & 5: brush ball!\n")
      == "line 3: '&' could follow 2 or lead into 5, so join it to its number, or give it its own line"
  })
}

test "a phrase within a phrase is named, and is mirrored with it" with scenarios {
  text = """
    swing 2:2
    counts 4
    step cramp-roll = ball! other ball+ heel-drop other heel-drop
    phrase roll
      1 trip let 2: cramp-roll
    phrase combo  # A phrase within a phrase.
      1 (3/6): stamp! stamp!
      roll
      4 (4/10): toe heel
    routine
      combo
      mirror combo
    """
  stdout = """
    8 counts at 120 a minute, straight

    bar  count   phrase        step        foot  strike     weight
      1  1       combo         stamp!      R     stamp!     R
         1&                    stamp!      L     stamp!     L
         2       roll          cramp-roll  R     ball!      R
         2trip                             L     ball+      both
         2let                              R     heel-drop  both
         3                                 L     heel-drop  both
         4       combo         toe         R     toe        L
         4(2/5)                heel        R     heel       L
      2  1       mirror combo  stamp!      L     stamp!     L       << IMPOSSIBLE: the left foot can't stamp: it bears all the weight (line 7)
         1&                    stamp!      R     stamp!     R
         2       mirror roll   cramp-roll  L     ball!      L
         2trip                             R     ball+      both
         2let                              L     heel-drop  both
         3                                 R     heel-drop  both
         4       mirror combo  toe         L     toe        R
         4(2/5)                heel        L     heel       R

    1 impossible strike.

    """
  stderr = "tapsteps: the sheet marks 1 impossible strike\n"
  with_tool(() => {
    expect run_on(text) == CommandResult { exit_code: 1, stdout, stderr }
  })
}

test "a jump needs no written hop" with scenarios {
  stdout = """
    2 counts at 120 a minute, straight

    bar  count  phrase  step   foot  strike  weight
      1  1              ball!  R     ball!   R
         2              ball+  L     ball+   both
         2              ball+  R     ball+   both

    Every strike can be danced.

    """
  with_tool(() => {
    expect run_on("routine\n  1 2 2: ball! ball+ ball+\n") == CommandResult { stdout }
  })
}

test "a hop before a rest has the rest's count" with scenarios {
  stdout = """
    10 counts at 120 a minute, straight

    bar  count  phrase  step   foot  strike  weight
      1  8              ball!  L     ball!   L
      2  1              hop    L     hop     air
         2              ball!  R     ball!   R

    Every strike can be danced.

    """
  with_tool(() => {
    expect run_on("routine\n  8: L ball!\n  9 10: hop rest ball!") == CommandResult { stdout }
  })
}

test "a hop's count is measured as it's written, and not as it's swung" with scenarios {
  // At 2:1, an "&" is heard just where a "let" is.
  with_tool(() => {
    expect run_on("swing 2:1\nroutine\n&2let: hop spank rest ball!").stdout
      .contains("nothing lands it within a count")
    expect run_on("swing 2:1\nroutine\n&2&: hop spank rest ball!").exit_code == 0
  })
}

test "six even strikes can be written in a swung beat" with scenarios {
  text = """
    tempo 60
    swing 2:1
    routine
      1 (1/6) (2/6) (3/6) (4/6) (5/6): ball! ball! ball! ball! ball! ball!
      2 (2/4): ball! ball!
    """
  stdout = """
    2 counts at 60 a minute, swing 2:1

    bar  count   phrase  step   foot  strike  weight
      1  1               ball!  R     ball!   R
         1(1/6)          ball!  L     ball!   L
         1trip           ball!  R     ball!   R
         1(3/6)          ball!  L     ball!   L
         1let            ball!  R     ball!   R
         1(5/6)          ball!  L     ball!   L
         2               ball!  R     ball!   R
         2&              ball!  L     ball!   L

    Every strike can be danced.

    """
  with_tool(() => {
    expect run_on(text, "--wav r.wav") == CommandResult { stdout }
  })
}

test "a fraction that doesn't swing keeps its spelling in phrases and passes" with scenarios {
  text = """
    tempo 60
    swing 3:2
    counts 2
    phrase p
      (3/6)1 (3/12) &: brush ball! toe heel
      2: rest
    routine
      p
      mirror p
    """
  stdout = """
    4 counts at 60 a minute, swing 3:2
    bar 2, starting weight R

    pass  bar  count    phrase    step   foot  strike  weight
       1    1  2(3/6)   mirror p  brush  L     brush   R
            2  1                  ball!  L     ball!   L
               1(3/12)            toe    R     toe     L
               1&                 heel   R     heel    L
       2    1  2(3/6)   p         brush  R     brush   L
            2  1                  ball!  R     ball!   R
               1(3/12)            toe    L     toe     R
               1&                 heel   L     heel    R

    Every strike can be danced.

    """
  with_tool(() => {
    expect run_on(text, "--bars 2 --loop 2 --alternate --wav r.wav --svg r.svg")
      == CommandResult { stdout }
    svg = read_file("r.svg") else panic("it was saved")
    expect svg.count(">(3/6)<") == 2 and svg.count(">(3/12)<") == 2 and svg.count(">&amp;<") == 2
  })
}

test "strikes that are written together but heard apart are refused" with scenarios {
  with_tool(() => {
    expect refusal_of("swing 2:1\nroutine\n  1 (3/6) &: ball! ball! ball!\n")
      == "line 3: with this swing, '(3/6)' and '&' are written together, but heard apart"
  })
}
