// The command's practice tracks: bars, passes and rounds.
import server/scenarios { CommandResult, read_file_bytes }
import ./command { refusal_of, run_on, sham, with_tool }

const waltz =
  "title Waltz\ncounts 6\nstep shuffle = brush spank\nroutine\n1 &2 &3: ball! shuffle ball! ball!"

test "bars bring their pickup, and leave the next bar's" with scenarios {
  stdout = """
    8 counts at 144 a minute, swing 2:1
    bars 2-3, starting weight R

    bar  count  phrase       step       foot  strike     weight
      1  4      mirror sham  shuffle    L     brush      R
         4&                             L     spank      R
      2  1                   ball!      L     ball!      L
         2                   toe        R     toe        L
         3                   heel-drop  L     heel-drop  L
         4      sham         shuffle    R     brush      L
         4&                             R     spank      L
      3  1                   ball!      R     ball!      R
         2                   toe        L     toe        R
         3                   heel-drop  R     heel-drop  R

    Every strike can be danced.

    """
  with_tool(() => {
    expect run_on(sham, "--bars 2-3 --count-in 4 --wav drill.wav --svg drill.svg")
      == CommandResult { stdout }
  })
}

test "bars are taken whole, after mirroring, and no step is cut" with scenarios {
  text = """
    counts 4
    step flap = brush ball!
    step riff = toe scuff heel!
    routine
      1 2: ball! R brush
      4&5: riff
      7: toe
      &9: brush ball!
      11&12: riff
      &13: flap
    """
  stdout = """
    8 counts at 120 a minute, straight
    bars 2-3, starting weight L

    bar  count  phrase  step   foot  strike  weight
      1  4              riff   R     toe     L
         4&                    R     scuff   L
      2  1                     R     heel!   R
         3              toe    L     toe     R
         4&             brush  L     brush   R
      3  1              ball!  L     ball!   L
         3              riff   R     toe     L
         3&                    R     scuff   L
         4                     R     heel!   R

    Every strike can be danced.

    """
  with_tool(() => {
    expect run_on(text, "--bars 2-3 --mirror") == CommandResult { stdout }
  })
}

test "bars that the routine doesn't have are refused" with scenarios {
  with_tool(() => {
    expect refusal_of(waltz, "--bars 1-2")
      == "--bars 1-2 isn't between 1 and the routine's last bar, 1"
    expect refusal_of(sham, "--bars 0") == "--bars 0 isn't between 1 and the routine's last bar, 3"
    expect refusal_of(sham, "--bars 3-2") == "--bars 3-2 runs backwards"
    expect refusal_of("routine\n1 &9: toe toe toe\n17 25: rest toe", "--bars 3")
      == "--bars 3 has no strike"
    expect refusal_of("routine\n&9: toe toe", "--bars 1") == "--bars 1 has no strike"
    expect refusal_of("counts 7\nroutine\n1000000: toe", "--bars 1-142858")
      == "--bars 1-142858 makes more than 1,000,000 counts"
  })
}

test "weight carries from pass to pass" with scenarios {
  stdout = """
    8 counts at 80, 100 a minute, swing 2:1
    bar 2, starting weight R

    pass  bar  count  phrase       step       foot  strike     weight
       1    1  4      mirror sham  shuffle    L     brush      R
               4&                             L     spank      R
            2  1                   ball!      L     ball!      L
               2                   toe        R     toe        L
               3                   heel-drop  L     heel-drop  L
       2    1  4      mirror sham  shuffle    L     brush      L       << IMPOSSIBLE: the left foot can't brush: it bears all the weight (line 6)
               4&                             L     spank      L       << IMPOSSIBLE: the left foot can't spank: it bears all the weight (line 6)
            2  1                   ball!      L     ball!      L       << IMPOSSIBLE: the left foot can't step: it bears all the weight (line 6)
               2                   toe        R     toe        L
               3                   heel-drop  L     heel-drop  L

    3 impossible strikes.

    """
  stderr = "tapsteps: the sheet marks 3 impossible strikes\n"
  with_tool(() => {
    expect run_on(sham, "--bars 2 --loop 2 --tempo 80,100")
      == CommandResult { exit_code: 1, stdout, stderr }
  })
}

test "every second pass can be mirrored" with scenarios {
  stdout = """
    12 counts at 80, 130 a minute, swing 2:1
    bar 2, starting weight R

    pass  bar  count  phrase       step       foot  strike     weight
       1    1  4      mirror sham  shuffle    L     brush      R
               4&                             L     spank      R
            2  1                   ball!      L     ball!      L
               2                   toe        R     toe        L
               3                   heel-drop  L     heel-drop  L
       2    1  4      sham         shuffle    R     brush      L
               4&                             R     spank      L
            2  1                   ball!      R     ball!      R
               2                   toe        L     toe        R
               3                   heel-drop  R     heel-drop  R
       3    1  4      mirror sham  shuffle    L     brush      R
               4&                             L     spank      R
            2  1                   ball!      L     ball!      L
               2                   toe        R     toe        L
               3                   heel-drop  L     heel-drop  L

    Every strike can be danced.

    """
  with_tool(() => {
    sound = "--count-in 4 --click --wav drill.wav --svg drill.svg"
    expect run_on(sham, "--bars 2 --loop 3 --alternate --tempo 80,130 {sound}")
      == CommandResult { stdout }

    // The second round's first click follows the empty bar.
    wav = read_file_bytes("drill.wav") else panic("it was saved")
    expect wav.size == 44 + 4 * 987_162
    expect wav.le32(44 + 4 * 661_499) == 0 and wav.le32(44 + 4 * 661_500) == wav.le32(44)
    expect wav.le32(44) != 0
  })
}

test "a pass's last hop is landed by whatever follows it" with scenarios {
  text = """
    counts 4
    routine
      1 2: stamp! stamp!
      4&: toe hop spank
      5: ball!
    """
  stdout = """
    8 counts at 120 a minute, straight
    bar 1, starting weight both

    pass  bar  count  phrase  step    foot  strike  weight
       1    1  1              stamp!  R     stamp!  R
               2              stamp!  L     stamp!  L
               4              toe     R     toe     L
               4&             hop     L     hop     air
               4&             spank   R     spank   air
       2    1  1              stamp!  R     stamp!  R
               2              stamp!  L     stamp!  L
               4              toe     R     toe     L
               4&             hop     L     hop     air
               4&             spank   R     spank   air

    Every strike can be danced.

    """
  with_tool(() => {
    expect run_on(text, "--bars 1 --loop 2") == CommandResult { stdout }
  })
}

test "without bars, a pass is just the routine's counts" with scenarios {
  stdout = """
    Waltz
    6 counts at 120 a minute, straight

    pass  bar  count  phrase  step     foot  strike  weight
       1    1  1              ball!    R     ball!   R
               1&             shuffle  L     brush   R
               2                       L     spank   R
               2&             ball!    L     ball!   L
               3              ball!    R     ball!   R
       2    1  1              ball!    L     ball!   L
               1&             shuffle  R     brush   L
               2                       R     spank   L
               2&             ball!    R     ball!   R
               3              ball!    L     ball!   L

    Every strike can be danced.

    """
  with_tool(() => {
    expect run_on(waltz, "--loop 2 --alternate") == CommandResult { stdout }
  })
}

test "a loop whose passes would overlap is refused" with scenarios {
  with_tool(() => {
    expect refusal_of(
      "counts 4\nstep flap = brush ball!\nroutine\n  &1: flap\n  4&: toe heel\n",
      "--loop 2",
    ) == "--loop would start the next pass on 4&, but there's already a strike on 4&"
    expect refusal_of("swing 2:1\nroutine\nlet1&: toe toe toe", "--loop 2")
      == "--loop would start the next pass on 'let', which with this swing no longer comes after '&'"

    // Swing would put these in order, but they aren't written so.
    expect refusal_of("swing 3:1\nroutine\n&1let: toe toe toe", "--loop 2")
      == "--loop would start the next pass on 1&, but there's already a strike on 1let"
    expect refusal_of("routine\n0: toe", "--loop 2").starts_with("--loop")
    expect run_on("routine\n&1&: toe toe toe", "--loop 1").exit_code == 0
  })
}

test "up to 20 tempos are taken, and the WAV's limit is for all their rounds" with scenarios {
  with_tool(() => {
    expect run_on(sham, "--tempo {"90,".repeat(19)}90").exit_code == 0
    expect refusal_of(sham, "--tempo {"90,".repeat(20)}90").starts_with("--tempo")
    expect refusal_of("routine\n200: toe", "--tempo 1,1")
      == "the track is too long for a WAV file, so change --tempo, --loop or --bars"
    expect refusal_of("routine\n406: toe", "--tempo 1")
      == "at this tempo, the routine is too long for a WAV file"
  })
}
