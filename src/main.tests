// These tests run the real main on a simulated machine.
import server/scenarios {
  CommandResult, check_all_or_nothing, read_file, read_file_bytes, run_command, start_command,
  write_file,
}
import ./command { refusal_of, run_on, with_tool }

const good = """
  title Flaps
  swing 2:1
  counts 4
  step flap = brush ball!
  step pullback = hop spank ball!
  phrase travel
    &1 2: flap heel-drop
  routine
    travel
    mirror travel
    a5: pullback
  """

const bad = "step shuffle = brush spank\nroutine\n1: ball!\n&2: R shuffle\n3: ball!"

test "the sheet gives each strike's count, foot and weight" with scenarios {
  expected = """
    Flaps
    5 counts at 120 a minute, swing 2:1

    bar  count  phrase         step       foot  strike     weight
      0  4&     travel         flap       R     brush      L
      1  1                                R     ball!      R
         2                     heel-drop  R     heel-drop  R
         2&     mirror travel  flap       L     brush      R
         3                                L     ball!      L
         4                     heel-drop  L     heel-drop  L
         4a                    pullback   L     hop        air
         4a                               L     spank      air
      2  1                                L     ball!      L

    Every strike can be danced.

    """
  with_tool(() => { expect run_on(good) == CommandResult { stdout: expected } })
}

test "impossible strikes are marked, and the exit code is 1" with scenarios {
  stdout = """
    3 counts at 120 a minute, straight

    bar  count  phrase  step     foot  strike  weight
      1  1              ball!    R     ball!   R
         1&             shuffle  R     brush   R       << IMPOSSIBLE: the right foot can't brush: it bears all the weight (line 4)
         2                       R     spank   R       << IMPOSSIBLE: the right foot can't spank: it bears all the weight (line 4)
         3              ball!    L     ball!   L

    2 impossible strikes.

    """
  stderr = "tapsteps: the sheet marks 2 impossible strikes\n"
  with_tool(() => {
    expect run_on(bad) == CommandResult { exit_code: 1, stdout, stderr }
  })
}

test "options change the tempo and the side" with scenarios {
  with_tool(() => {
    printed = run_on(good, "--tempo 60 --mirror").stdout
    expect printed.contains("5 counts at 60 a minute")
    expect printed.contains("4&     mirror travel  flap       L     brush      R")
    expect printed.contains("2&     travel         flap       R     brush      L")
  })
}

test "bad input exits with 2" with scenarios {
  with_tool(() => {
    expect run_command("x")
      == CommandResult { exit_code: 2, stderr: "tapsteps: \"x\": no such file or folder\n" }
    expect refusal_of("routine\n1: bal")
      == "line 2: 'bal' isn't a basic strike, or a step that's defined above"
    expect run_on(good, "--tempo 0").exit_code == 2
  })
}

test "a line that counts back over a wait is refused, and nothing is saved" with scenarios {
  with_tool(() => {
    expect refusal_of("phrase wait\n  8: rest\nroutine\n  wait\n  1 2: stamp! stamp!\n")
      == "line 5: this goes back to 1, but the next unused count is 9"
  })
}

test "a pickup can fall on the last count of a wait" with scenarios {
  stdout = """
    9 counts at 120 a minute, straight

    bar  count  phrase  step     foot  strike  weight
      1  8              shuffle  R     brush   L
         8&                      R     spank   L
      2  1              ball!    R     ball!   R

    Every strike can be danced.

    """
  with_tool(() => {
    wait = "step shuffle = brush spank\nphrase wait\n  8: rest\n"
    expect run_on("{wait}routine\n  wait\n  8&9: shuffle ball!\n") == CommandResult { stdout }
  })
}

test "a jump needs no written hop" with scenarios {
  stdout = """
    2 counts at 120 a minute, straight

    bar  count  phrase  step   foot  strike  weight
      1  1              ball!  R     ball!   R
         2              ball+  L     ball+   both
         2              ball+  R     ball+   both

    Every strike can be danced.

    """
  with_tool(() => {
    expect run_on("routine\n  1 2 2: ball! ball+ ball+\n") == CommandResult { stdout }
  })
}

test "a hop's count is measured as it's written, and not as it's swung" with scenarios {
  // At 2:1, an "&" is heard just where a "let" is.
  with_tool(() => {
    expect run_on("swing 2:1\nroutine\n&2let: hop spank rest ball!").stdout
      .contains("nothing lands it within a count")
    expect run_on("swing 2:1\nroutine\n&2&: hop spank rest ball!").exit_code == 0
  })
}

test "the WAV is saved, even if some strikes are impossible" with scenarios {
  with_tool(() => {
    expect run_on(bad, "--wav out.wav --tempo 180").exit_code == 1
    bytes = read_file_bytes("out.wav") else panic("it was saved")
    expect bytes.starts_with("RIFF") and bytes.size == 44 + 4 * 44_100
  })
}

test "the picture is saved, but not over the WAV" with scenarios {
  with_tool(() => {
    expect run_on(good, "--svg out.svg --wav out.wav").exit_code == 0
    expect read_file("out.svg") is some(svg) and svg.contains(">Flaps</text>")
    expect run_on(good, "--svg both --wav ./both")
      == CommandResult { exit_code: 2, stderr: "tapsteps: an output would overwrite the WAV\n" }
  })
}

test "--mirror and --tempo give the files that the routine would, if it said so itself"
    with scenarios {
  with_tool(() => {
    phrase = "phrase p\n1 &2: ball! R brush heel\nroutine\n"
    asked = run_on("tempo 100\n{phrase}p", "--mirror --tempo 400 --wav a.wav --svg a.svg")
    expect asked.exit_code == 1
    expect asked.stdout == run_on("tempo 400\n{phrase}mirror p", "--wav w.wav --svg w.svg").stdout
    expect read_file_bytes("a.wav") is some(wav) and read_file_bytes("w.wav") == wav
    expect read_file("a.svg") is some(svg) and read_file("w.svg") == svg
  })
}

test "the routine is never overwritten" with scenarios {
  option = each("--wav", "--svg")
  with_tool(() => {
    expect run_on(good, "{option} ./r.tap")
      == CommandResult { exit_code: 2, stderr: "tapsteps: an output would overwrite the routine\n" }
    expect read_file("r.tap") == good
  })
}

test "a WAV that can't be made or saved is reported" with scenarios {
  with_tool(() => {
    expect refusal_of("tempo 1\nroutine\n500: toe")
      == "at this tempo, the routine is too long for a WAV file"
    expect run_on(good, "--wav missing/out.wav").exit_code == 3
  })
}

test "whatever fails, the WAV is the old one or the new one" with scenarios {
  with_tool(() => {
    write_file("short", "tempo 1000\nroutine\n1: toe")
    write_file("out.wav", "old")
    check_all_or_nothing("short --wav out.wav")
  })
}

test "a reader that goes away ends the tool with 141" with scenarios {
  with_tool(() => {
    write_file("r.tap", good)
    process = start_command("r.tap")
    process.close_output()
    expect process.wait_for_exit(1m) == 141
  })
}

const sham = """
  tempo 144
  swing 2:1
  counts 4
  step shuffle = brush spank
  phrase sham
    0&1: shuffle ball!
    2 3: toe heel-drop
    4: rest
  routine
    sham
    mirror sham
    sham
  """

const waltz =
  "title Waltz\ncounts 6\nstep shuffle = brush spank\nroutine\n1 &2 &3: ball! shuffle ball! ball!"

test "bars bring their pickup, and leave the next bar's" with scenarios {
  stdout = """
    8 counts at 144 a minute, swing 2:1
    bars 2-3, starting weight R

    bar  count  phrase       step       foot  strike     weight
      1  4      mirror sham  shuffle    L     brush      R
         4&                             L     spank      R
      2  1                   ball!      L     ball!      L
         2                   toe        R     toe        L
         3                   heel-drop  L     heel-drop  L
         4      sham         shuffle    R     brush      L
         4&                             R     spank      L
      3  1                   ball!      R     ball!      R
         2                   toe        L     toe        R
         3                   heel-drop  R     heel-drop  R

    Every strike can be danced.

    """
  with_tool(() => {
    expect run_on(sham, "--bars 2-3 --count-in 4 --wav drill.wav --svg drill.svg")
      == CommandResult { stdout }
  })
}

test "bars are taken whole, after mirroring, and no step is cut" with scenarios {
  text = """
    counts 4
    step flap = brush ball!
    step riff = toe scuff heel!
    routine
      1 2: ball! R brush
      4&5: riff
      7: toe
      &9: brush ball!
      11&12: riff
      &13: flap
    """
  stdout = """
    8 counts at 120 a minute, straight
    bars 2-3, starting weight L

    bar  count  phrase  step   foot  strike  weight
      1  4              riff   R     toe     L
         4&                    R     scuff   L
      2  1                     R     heel!   R
         3              toe    L     toe     R
         4&             brush  L     brush   R
      3  1              ball!  L     ball!   L
         3              riff   R     toe     L
         3&                    R     scuff   L
         4                     R     heel!   R

    Every strike can be danced.

    """
  with_tool(() => {
    expect run_on(text, "--bars 2-3 --mirror") == CommandResult { stdout }
  })
}

test "weight carries from pass to pass" with scenarios {
  stdout = """
    8 counts at 80, 100 a minute, swing 2:1
    bar 2, starting weight R

    pass  bar  count  phrase       step       foot  strike     weight
       1    1  4      mirror sham  shuffle    L     brush      R
               4&                             L     spank      R
            2  1                   ball!      L     ball!      L
               2                   toe        R     toe        L
               3                   heel-drop  L     heel-drop  L
       2    1  4      mirror sham  shuffle    L     brush      L       << IMPOSSIBLE: the left foot can't brush: it bears all the weight (line 6)
               4&                             L     spank      L       << IMPOSSIBLE: the left foot can't spank: it bears all the weight (line 6)
            2  1                   ball!      L     ball!      L       << IMPOSSIBLE: the left foot can't step: it bears all the weight (line 6)
               2                   toe        R     toe        L
               3                   heel-drop  L     heel-drop  L

    3 impossible strikes.

    """
  stderr = "tapsteps: the sheet marks 3 impossible strikes\n"
  with_tool(() => {
    expect run_on(sham, "--bars 2 --loop 2 --tempo 80,100")
      == CommandResult { exit_code: 1, stdout, stderr }
  })
}

test "every second pass can be mirrored" with scenarios {
  stdout = """
    12 counts at 80, 130 a minute, swing 2:1
    bar 2, starting weight R

    pass  bar  count  phrase       step       foot  strike     weight
       1    1  4      mirror sham  shuffle    L     brush      R
               4&                             L     spank      R
            2  1                   ball!      L     ball!      L
               2                   toe        R     toe        L
               3                   heel-drop  L     heel-drop  L
       2    1  4      sham         shuffle    R     brush      L
               4&                             R     spank      L
            2  1                   ball!      R     ball!      R
               2                   toe        L     toe        R
               3                   heel-drop  R     heel-drop  R
       3    1  4      mirror sham  shuffle    L     brush      R
               4&                             L     spank      R
            2  1                   ball!      L     ball!      L
               2                   toe        R     toe        L
               3                   heel-drop  L     heel-drop  L

    Every strike can be danced.

    """
  with_tool(() => {
    sound = "--count-in 4 --click --wav drill.wav --svg drill.svg"
    expect run_on(sham, "--bars 2 --loop 3 --alternate --tempo 80,130 {sound}")
      == CommandResult { stdout }

    // The second round's first click follows the empty bar.
    wav = read_file_bytes("drill.wav") else panic("it was saved")
    expect wav.size == 44 + 4 * 987_162
    expect wav.le32(44 + 4 * 661_499) == 0 and wav.le32(44 + 4 * 661_500) == wav.le32(44)
    expect wav.le32(44) != 0
  })
}

test "a pass's last hop is landed by whatever follows it" with scenarios {
  text = """
    counts 4
    routine
      1 2: stamp! stamp!
      4&: toe hop spank
      5: ball!
    """
  stdout = """
    8 counts at 120 a minute, straight
    bar 1, starting weight both

    pass  bar  count  phrase  step    foot  strike  weight
       1    1  1              stamp!  R     stamp!  R
               2              stamp!  L     stamp!  L
               4              toe     R     toe     L
               4&             hop     L     hop     air
               4&             spank   R     spank   air
       2    1  1              stamp!  R     stamp!  R
               2              stamp!  L     stamp!  L
               4              toe     R     toe     L
               4&             hop     L     hop     air
               4&             spank   R     spank   air

    Every strike can be danced.

    """
  with_tool(() => {
    expect run_on(text, "--bars 1 --loop 2") == CommandResult { stdout }
  })
}

test "without bars, a pass is just the routine's counts" with scenarios {
  stdout = """
    Waltz
    6 counts at 120 a minute, straight

    pass  bar  count  phrase  step     foot  strike  weight
       1    1  1              ball!    R     ball!   R
               1&             shuffle  L     brush   R
               2                       L     spank   R
               2&             ball!    L     ball!   L
               3              ball!    R     ball!   R
       2    1  1              ball!    L     ball!   L
               1&             shuffle  R     brush   L
               2                       R     spank   L
               2&             ball!    R     ball!   R
               3              ball!    L     ball!   L

    Every strike can be danced.

    """
  with_tool(() => {
    expect run_on(waltz, "--loop 2 --alternate") == CommandResult { stdout }
  })
}

test "a loop whose passes would overlap is refused" with scenarios {
  with_tool(() => {
    expect refusal_of(
      "counts 4\nstep flap = brush ball!\nroutine\n  &1: flap\n  4&: toe heel\n",
      "--loop 2",
    ) == "--loop would start the next pass on 4&, but there's already a strike on 4&"
    expect refusal_of("swing 2:1\nroutine\nlet1&: toe toe toe", "--loop 2")
      == "--loop would start the next pass on 'let', which with this swing no longer comes after '&'"

    // Swing would put these in order, but they aren't written so.
    expect refusal_of("swing 3:1\nroutine\n&1let: toe toe toe", "--loop 2")
      == "--loop would start the next pass on 1&, but there's already a strike on 1let"
    expect refusal_of("routine\n0: toe", "--loop 2").starts_with("--loop")
    expect run_on("routine\n&1&: toe toe toe", "--loop 1").exit_code == 0
  })
}

test "bars that the routine doesn't have are refused" with scenarios {
  with_tool(() => {
    expect refusal_of(waltz, "--bars 1-2")
      == "--bars 1-2 isn't between 1 and the routine's last bar, 1"
    expect refusal_of(sham, "--bars 0") == "--bars 0 isn't between 1 and the routine's last bar, 3"
    expect refusal_of(sham, "--bars 3-2") == "--bars 3-2 runs backwards"
    expect refusal_of("routine\n1 &9: toe toe toe\n17 25: rest toe", "--bars 3")
      == "--bars 3 has no strike"
    expect refusal_of("routine\n&9: toe toe", "--bars 1") == "--bars 1 has no strike"
    expect refusal_of("counts 7\nroutine\n1000000: toe", "--bars 1-142858")
      == "--bars 1-142858 makes more than 1,000,000 counts"
  })
}

test "up to 20 tempos are taken, and the WAV's limit is for all their rounds" with scenarios {
  with_tool(() => {
    expect run_on(sham, "--tempo {"90,".repeat(19)}90").exit_code == 0
    expect refusal_of(sham, "--tempo {"90,".repeat(20)}90").starts_with("--tempo")
    expect refusal_of("routine\n200: toe", "--tempo 1,1")
      == "the track is too long for a WAV file, so change --tempo, --loop or --bars"
    expect refusal_of("routine\n406: toe", "--tempo 1")
      == "at this tempo, the routine is too long for a WAV file"
  })
}

test "a value that's unreadable or out of range is refused" with scenarios {
  cases = [
    (
      "--bars",
      [
        "", "x", "-1", "1-", "1-2-3", "1,2", "1--2", "99999999999999999999",
        "1-9223372036854775807",
      ],
    ),
    ("--loop", ["", "x", "0", "101", "-1", "1.5"]),
    ("--count-in", ["", "x", "0", "17", "-1"]),
    ("--tempo", ["", "x", "0", "80,", ",80", "80,,90", "80,1001", "80-90"]),
  ]

  with_tool(() => {
    for (option, values) in cases {
      for value in values {
        expect refusal_of(sham, "{option}={value}").starts_with(option)
      }
    }
  })
}

test "a nonstop track says so on both sheets, which show one round" with scenarios {
  stdout = """
    8 counts at 80, 130 a minute, swing 2:1, nonstop
    bars 2-3, starting weight R

    bar  count  phrase       step       foot  strike     weight
      1  4      mirror sham  shuffle    L     brush      R
         4&                             L     spank      R
      2  1                   ball!      L     ball!      L
         2                   toe        R     toe        L
         3                   heel-drop  L     heel-drop  L
         4      sham         shuffle    R     brush      L
         4&                             R     spank      L
      3  1                   ball!      R     ball!      R
         2                   toe        L     toe        R
         3                   heel-drop  R     heel-drop  R

    Every strike can be danced.

    """
  with_tool(() => {
    expect run_on(
      sham,
      "--bars 2-3 --tempo 80,130 --count-in 4 --click --nonstop --wav drill.wav --svg drill.svg",
    ) == CommandResult { stdout }
    expect read_file_bytes("drill.wav")?.size == 44 + 4 * 559_731
    expect read_file("drill.svg") is some(svg)
      and svg.contains(">8 counts at 80, 130 a minute, swing 2:1, nonstop. Every")
      and svg.count("<circle") == 10
  })
}

test "a nonstop round has every pass" with scenarios {
  text = "title Waltz\ncounts 3\nstep shuffle = brush spank\nroutine\n  1 &2 &3: ball! shuffle ball! ball!\n"
  stdout = """
    Waltz
    6 counts at 90, 120, 150 a minute, straight, nonstop

    pass  bar  count  phrase  step     foot  strike  weight
       1    1  1              ball!    R     ball!   R
               1&             shuffle  L     brush   R
               2                       L     spank   R
               2&             ball!    L     ball!   L
               3              ball!    R     ball!   R
       2    1  1              ball!    L     ball!   L
               1&             shuffle  R     brush   L
               2                       R     spank   L
               2&             ball!    R     ball!   R
               3              ball!    L     ball!   L

    Every strike can be danced.

    """
  with_tool(() => {
    expect run_on(text, "--loop 2 --alternate --tempo 90,120,150 --nonstop")
      == CommandResult { stdout }
  })
}

test "a nonstop track can be mirrored, and can slow down" with scenarios {
  text = "counts 4\nstep flap = brush ball!\nroutine\n  &1: flap x4\n"
  stdout = """
    4 counts at 120, 100 a minute, straight, nonstop

    bar  count  phrase  step  foot  strike  weight
      0  4&             flap  L     brush   R
      1  1                    L     ball!   L
         1&             flap  R     brush   L
         2                    R     ball!   R
         2&             flap  L     brush   R
         3                    L     ball!   L
         3&             flap  R     brush   L
         4                    R     ball!   R

    Every strike can be danced.

    """
  with_tool(() => {
    expect run_on(text, "--mirror --tempo 120,100 --nonstop --wav drill.wav")
      == CommandResult { stdout }
    expect read_file_bytes("drill.wav")?.size == 44 + 4 * 216_090
  })
}

test "a strike that's impossible in every nonstop round is marked once" with scenarios {
  text = "counts 4\nroutine\n  1 2 3 4: ball! R brush ball! toe\n"
  stderr = "tapsteps: the sheet marks 1 impossible strike\n"
  stdout = """
    4 counts at 60, 90 a minute, straight, nonstop

    bar  count  phrase  step   foot  strike  weight
      1  1              ball!  R     ball!   R
         2              brush  R     brush   R       << IMPOSSIBLE: the right foot can't brush: it bears all the weight (line 3)
         3              ball!  L     ball!   L
         4              toe    R     toe     L

    1 impossible strike.

    """
  with_tool(() => {
    expect run_on(text, "--tempo 60,90 --nonstop") == CommandResult { exit_code: 1, stdout, stderr }
  })
}

const overlapping =
  "counts 4\nstep flap = brush ball!\nroutine\n  &1 &2: flap flap\n  4&: toe heel\n"

test "at one tempo, --nonstop changes nothing" with scenarios {
  stdout = """
    4 counts at 80 a minute, straight

    bar  count  phrase  step  foot  strike  weight
      0  4&             flap  R     brush   L
      1  1                    R     ball!   R
         1&             flap  L     brush   R
         2                    L     ball!   L
         4              toe   R     toe     L
         4&             heel  R     heel    L

    Every strike can be danced.

    """
  with_tool(() => {
    expect run_on(overlapping, "--tempo 80 --nonstop") == CommandResult { stdout }

    options = "--count-in 2 --click"
    expect run_on(sham, "{options} --nonstop --wav a.wav --svg a.svg")
      == run_on(sham, "{options} --wav b.wav --svg b.svg")
    expect read_file_bytes("a.wav") is some(wav) and read_file_bytes("b.wav") == wav
    expect read_file("a.svg") is some(svg) and read_file("b.svg") == svg
    expect refusal_of("routine\n406: toe", "--tempo 1 --nonstop")
      == "at this tempo, the routine is too long for a WAV file"
  })
}

test "nonstop rounds that would overlap are refused" with scenarios {
  options = "--tempo 80,100 --nonstop"
  with_tool(() => {
    expect refusal_of(overlapping, options)
      == "--nonstop would start the next round on 4&, but there's already a strike on 4&"
    expect refusal_of("swing 2:1\nroutine\nlet1&: toe toe toe", options)
      == "--nonstop would start the next round on 'let', which with this swing no longer comes after '&'"

    // Swing would put these in order, but they aren't written so.
    expect refusal_of("swing 3:1\nroutine\n&1let: toe toe toe", options)
      == "--nonstop would start the next round on 1&, but there's already a strike on 1let"
    expect refusal_of("routine\n0: toe", options).starts_with("--nonstop")
    expect refusal_of(overlapping, "{options} --loop 2")
      == "--loop would start the next pass on 4&, but there's already a strike on 4&"
    expect run_on(overlapping, "--tempo 80,100").exit_code == 0
  })
}

test "nonstop rounds are refused if the weight would change their marks" with scenarios {
  options = "--tempo 80,100 --nonstop"
  with_tool(() => {
    expect refusal_of(sham, "--bars 2 {options}")
      == "--nonstop would make the left foot's brush (line 6) impossible in round 2: it bears all the weight"
    expect refusal_of("counts 2\nroutine\n1: ball!\n3 4: R brush L ball!", "--bars 2 {options}")
      == "--nonstop would make the right foot's brush (line 4) possible in round 2, though the sheet marks it"

    // Each round begins with an unmirrored pass.
    expect run_on(sham, "--bars 2 --loop 2 --alternate {options}").exit_code == 0
    expect refusal_of(sham, "--bars 2 --loop 3 --alternate {options}").contains("in round 2")
  })
}

test "a setting in a phrase, or partway through the routine, is refused" with scenarios {
  slow = "phrase slow\n  tempo 60\n  1 2: stamp! stamp!\nroutine\n  1 2: stamp! stamp!\n  slow\n"
  swung = "routine\n  1&2: stamp! stamp! stamp!\n  swing 2:1\n  3&4: stamp! stamp! stamp!\n"
  advice = "is for the whole routine, so it goes above the first 'phrase' or 'routine' line"
  with_tool(() => {
    expect refusal_of(slow) == "line 2: 'tempo' {advice}"
    expect refusal_of(swung) == "line 3: 'swing' {advice}"
  })
}

test "a loose \"&\" before a later count is refused" with scenarios {
  with_tool(() => {
    expect refusal_of("routine\n  1 2: stamp! stamp!\n  & 5: brush ball!\n")
      == "line 3: '&' could follow 2 or lead into 5, so join it to its number, or give it its own line"
  })
}

test "a late title, a loose \"&\" before the next count and a hop before a rest are read"
    with scenarios {
  text = """
    step flap = brush ball!
    tempo 90
    routine
      title As before
      1 2: stamp! stamp!
      & 3: flap
      &5: flap
      6 & 8: stamp! flap
      9 10: hop rest ball!
    """
  stdout = """
    As before
    10 counts at 90 a minute, straight

    bar  count  phrase  step    foot  strike  weight
      1  1              stamp!  R     stamp!  R
         2              stamp!  L     stamp!  L
         2&             flap    R     brush   L
         3                      R     ball!   R
         4&             flap    L     brush   R
         5                      L     ball!   L
         6              stamp!  R     stamp!  R
         6&             flap    L     brush   R
         8                      L     ball!   L
      2  1              hop     L     hop     air
         2              ball!   R     ball!   R

    Every strike can be danced.

    """
  with_tool(() => { expect run_on(text) == CommandResult { stdout } })
}

test "six even strikes can be written in a swung beat" with scenarios {
  text = """
    tempo 60
    swing 2:1
    routine
      1 (1/6) (2/6) (3/6) (4/6) (5/6): ball! ball! ball! ball! ball! ball!
      2 (2/4): ball! ball!
    """
  stdout = """
    2 counts at 60 a minute, swing 2:1

    bar  count   phrase  step   foot  strike  weight
      1  1               ball!  R     ball!   R
         1(1/6)          ball!  L     ball!   L
         1trip           ball!  R     ball!   R
         1(3/6)          ball!  L     ball!   L
         1let            ball!  R     ball!   R
         1(5/6)          ball!  L     ball!   L
         2               ball!  R     ball!   R
         2&              ball!  L     ball!   L

    Every strike can be danced.

    """
  with_tool(() => {
    expect run_on(text, "--wav r.wav") == CommandResult { stdout }
  })
}

test "a fraction that doesn't swing keeps its spelling in phrases and passes" with scenarios {
  text = """
    tempo 60
    swing 3:2
    counts 2
    phrase p
      (3/6)1 (3/12) &: brush ball! toe heel
      2: rest
    routine
      p
      mirror p
    """
  stdout = """
    4 counts at 60 a minute, swing 3:2
    bar 2, starting weight R

    pass  bar  count    phrase    step   foot  strike  weight
       1    1  2(3/6)   mirror p  brush  L     brush   R
            2  1                  ball!  L     ball!   L
               1(3/12)            toe    R     toe     L
               1&                 heel   R     heel    L
       2    1  2(3/6)   p         brush  R     brush   L
            2  1                  ball!  R     ball!   R
               1(3/12)            toe    L     toe     R
               1&                 heel   L     heel    R

    Every strike can be danced.

    """
  with_tool(() => {
    expect run_on(text, "--bars 2 --loop 2 --alternate --wav r.wav --svg r.svg")
      == CommandResult { stdout }
    svg = read_file("r.svg") else panic("it was saved")
    expect svg.count(">(3/6)<") == 2 and svg.count(">(3/12)<") == 2 and svg.count(">&amp;<") == 2
  })
}

test "strikes that are written together but heard apart are refused" with scenarios {
  with_tool(() => {
    expect refusal_of("swing 2:1\nroutine\n  1 (3/6) &: ball! ball! ball!\n")
      == "line 3: with this swing, '(3/6)' and '&' are written together, but heard apart"
  })
}

test "a long title and crowded names are on both sheets" with scenarios {
  title = "Intermediate adults, spring term: time steps and the Shim Sham break"
  text = "title {title}\ncounts 4\nswing 2:1\nroutine\n  1&a2: ball! heel-drop toe-drop heel-drop\n"
  stdout = """
    {title}
    2 counts at 120 a minute, swing 2:1

    bar  count  phrase  step       foot  strike     weight
      1  1              ball!      R     ball!      R
         1&             heel-drop  R     heel-drop  R
         1a             toe-drop   R     toe-drop   R
         2              heel-drop  R     heel-drop  R

    Every strike can be danced.

    """
  with_tool(() => {
    expect run_on(text, "--svg r.svg") == CommandResult { stdout }
    expect read_file("r.svg") is some(svg) and svg.contains(">{title}<")
  })
}

const examples = embed "../examples/"

test "the examples can be danced on both sides, apart from the one with mistakes" with scenarios {
  (name, bytes) = examples[each(0..3)]
  side = each("", "--mirror")
  with_tool(() => {
    verdict = if name == "mistakes.tap" {
      "5 impossible strikes."
    } else {
      "Every strike can be danced."
    }

    expect run_on(bytes.utf8() else panic("it's text"), side).stdout.lines().last() == verdict
  })
}
