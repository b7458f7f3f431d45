// The command's tracks whose rounds run straight into one another.
import server/scenarios { CommandResult, read_file, read_file_bytes }
import ./command { refusal_of, run_on, sham, with_tool }

const overlapping =
  "counts 4\nstep flap = brush ball!\nroutine\n  &1 &2: flap flap\n  4&: toe heel\n"

test "a nonstop track says so on both sheets, which show one round" with scenarios {
  stdout = """
    8 counts at 80, 130 a minute, swing 2:1, nonstop
    bars 2-3, starting weight R

    bar  count  phrase       step       foot  strike     weight
      1  4      mirror sham  shuffle    L     brush      R
         4&                             L     spank      R
      2  1                   ball!      L     ball!      L
         2                   toe        R     toe        L
         3                   heel-drop  L     heel-drop  L
         4      sham         shuffle    R     brush      L
         4&                             R     spank      L
      3  1                   ball!      R     ball!      R
         2                   toe        L     toe        R
         3                   heel-drop  R     heel-drop  R

    Every strike can be danced.

    """
  with_tool(() => {
    expect run_on(
      sham,
      "--bars 2-3 --tempo 80,130 --count-in 4 --click --nonstop --wav drill.wav --svg drill.svg",
    ) == CommandResult { stdout }
    expect read_file_bytes("drill.wav")?.size == 44 + 4 * 559_731
    expect read_file("drill.svg") is some(svg)
      and svg.contains(">8 counts at 80, 130 a minute, swing 2:1, nonstop. Every")
      and svg.count("<circle") == 10
  })
}

test "a nonstop round has every pass" with scenarios {
  text = "title Waltz\ncounts 3\nstep shuffle = brush spank\nroutine\n  1 &2 &3: ball! shuffle ball! ball!\n"
  stdout = """
    Waltz
    6 counts at 90, 120, 150 a minute, straight, nonstop

    pass  bar  count  phrase  step     foot  strike  weight
       1    1  1              ball!    R     ball!   R
               1&             shuffle  L     brush   R
               2                       L     spank   R
               2&             ball!    L     ball!   L
               3              ball!    R     ball!   R
       2    1  1              ball!    L     ball!   L
               1&             shuffle  R     brush   L
               2                       R     spank   L
               2&             ball!    R     ball!   R
               3              ball!    L     ball!   L

    Every strike can be danced.

    """
  with_tool(() => {
    expect run_on(text, "--loop 2 --alternate --tempo 90,120,150 --nonstop")
      == CommandResult { stdout }
  })
}

test "a nonstop track can be mirrored, and can slow down" with scenarios {
  text = "counts 4\nstep flap = brush ball!\nroutine\n  &1: flap x4\n"
  stdout = """
    4 counts at 120, 100 a minute, straight, nonstop

    bar  count  phrase  step  foot  strike  weight
      0  4&             flap  L     brush   R
      1  1                    L     ball!   L
         1&             flap  R     brush   L
         2                    R     ball!   R
         2&             flap  L     brush   R
         3                    L     ball!   L
         3&             flap  R     brush   L
         4                    R     ball!   R

    Every strike can be danced.

    """
  with_tool(() => {
    expect run_on(text, "--mirror --tempo 120,100 --nonstop --wav drill.wav")
      == CommandResult { stdout }
    expect read_file_bytes("drill.wav")?.size == 44 + 4 * 216_090
  })
}

test "a nonstop track can start in the air" with scenarios {
  text = """
    tempo 60
    counts 2
    routine
      1 2&: ball! rest hop spank
      3 4&: ball! rest hop spank
      5: ball!
    """
  stdout = """
    2 counts at 60, 120 a minute, straight, nonstop
    bar 2, starting weight air

    bar  count  phrase  step   foot  strike  weight
      2  1              ball!  L     ball!   L
         2&             hop    L     hop     air
         2&             spank  R     spank   air

    Every strike can be danced.

    """
  with_tool(() => {
    expect run_on(text, "--bars 2 --tempo 60,120 --nonstop --count-in 2 --wav r.wav")
      == CommandResult { stdout }

    // Each sound begins out of silence. Only a click is on both sides.
    wav = read_file_bytes("r.wav") else panic("it was saved")
    expect wav.size == 44 + 4 * 220_500
    var starts = List<(Int, Bool)>(), last_sound = -1000
    for frame in 0..220_500 {
      (left, right) = (wav.le16(44 + 4 * frame), wav.le16(46 + 4 * frame))
      if left == 0 and right == 0 { continue }
      if frame - last_sound >= 1000 { starts.push((frame, left == right)) }
      last_sound = frame
    }

    clicks = [0, 44_100].map(frame => (frame, true))
    expect starts == clicks + [88_200, 154_350, 176_400, 209_475].map(frame => (frame, false))
  })
}

test "a strike that's impossible in every nonstop round is marked once" with scenarios {
  text = "counts 4\nroutine\n  1 2 3 4: ball! R brush ball! toe\n"
  stderr = "tapsteps: the sheet marks 1 impossible strike\n"
  stdout = """
    4 counts at 60, 90 a minute, straight, nonstop

    bar  count  phrase  step   foot  strike  weight
      1  1              ball!  R     ball!   R
         2              brush  R     brush   R       << IMPOSSIBLE: the right foot can't brush: it bears all the weight (line 3)
         3              ball!  L     ball!   L
         4              toe    R     toe     L

    1 impossible strike.

    """
  with_tool(() => {
    expect run_on(text, "--tempo 60,90 --nonstop") == CommandResult { exit_code: 1, stdout, stderr }
  })
}

test "at one tempo, --nonstop changes nothing" with scenarios {
  stdout = """
    4 counts at 80 a minute, straight

    bar  count  phrase  step  foot  strike  weight
      0  4&             flap  R     brush   L
      1  1                    R     ball!   R
         1&             flap  L     brush   R
         2                    L     ball!   L
         4              toe   R     toe     L
         4&             heel  R     heel    L

    Every strike can be danced.

    """
  with_tool(() => {
    expect run_on(overlapping, "--tempo 80 --nonstop") == CommandResult { stdout }

    options = "--count-in 2 --click"
    expect run_on(sham, "{options} --nonstop --wav a.wav --svg a.svg")
      == run_on(sham, "{options} --wav b.wav --svg b.svg")
    expect read_file_bytes("a.wav") is some(wav) and read_file_bytes("b.wav") == wav
    expect read_file("a.svg") is some(svg) and read_file("b.svg") == svg
    expect refusal_of("routine\n406: toe", "--tempo 1 --nonstop")
      == "at this tempo, the routine is too long for a WAV file"
  })
}

test "nonstop rounds that would overlap are refused" with scenarios {
  options = "--tempo 80,100 --nonstop"
  with_tool(() => {
    expect refusal_of(overlapping, options)
      == "--nonstop would start the next round on 4&, but there's already a strike on 4&"
    expect refusal_of("swing 2:1\nroutine\nlet1&: toe toe toe", options)
      == "--nonstop would start the next round on 'let', which with this swing no longer comes after '&'"

    // Swing would put these in order, but they aren't written so.
    expect refusal_of("swing 3:1\nroutine\n&1let: toe toe toe", options)
      == "--nonstop would start the next round on 1&, but there's already a strike on 1let"
    expect refusal_of("routine\n0: toe", options).starts_with("--nonstop")
    expect refusal_of(overlapping, "{options} --loop 2")
      == "--loop would start the next pass on 4&, but there's already a strike on 4&"
    expect run_on(overlapping, "--tempo 80,100").exit_code == 0
  })
}

test "nonstop rounds are refused if the weight would change their marks" with scenarios {
  options = "--tempo 80,100 --nonstop"
  with_tool(() => {
    expect refusal_of(sham, "--bars 2 {options}")
      == "--nonstop would make the left foot's brush (line 6) impossible in round 2: it bears all the weight"
    expect refusal_of("counts 2\nroutine\n1: ball!\n3 4: R brush L ball!", "--bars 2 {options}")
      == "--nonstop would make the right foot's brush (line 4) possible in round 2, though the sheet marks it"
    expect refusal_of(
      "counts 4\nstep flap = brush ball!\nroutine\n  &1: flap x3\n  4: rest\n",
      options,
    )
      == "--nonstop would make the right foot's brush (line 4) impossible in round 2: it bears all the weight"

    // Each round begins with an unmirrored pass.
    expect run_on(sham, "--bars 2 --loop 2 --alternate {options}").exit_code == 0
    expect refusal_of(sham, "--bars 2 --loop 3 --alternate {options}").contains("in round 2")
  })
}
