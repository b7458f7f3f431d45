// The command's sheet, options and exit codes. The command_*.tests files have its other subjects.
import server/scenarios { CommandResult, run_command, start_command, write_file }
import ./command { bad, good, refusal_of, run_on, sham, with_tool }

test "the sheet gives each strike's count, foot and weight" with scenarios {
  expected = """
    Flaps
    5 counts at 120 a minute, swing 2:1

    bar  count  phrase         step       foot  strike     weight
      0  4&     travel         flap       R     brush      L
      1  1                                R     ball!      R
         2                     heel-drop  R     heel-drop  R
         2&     mirror travel  flap       L     brush      R
         3                                L     ball!      L
         4                     heel-drop  L     heel-drop  L
         4a                    pullback   L     hop        air
         4a                               L     spank      air
      2  1                                L     ball!      L

    Every strike can be danced.

    """
  with_tool(() => { expect run_on(good) == CommandResult { stdout: expected } })
}

test "impossible strikes are marked, and the exit code is 1" with scenarios {
  stdout = """
    3 counts at 120 a minute, straight

    bar  count  phrase  step     foot  strike  weight
      1  1              ball!    R     ball!   R
         1&             shuffle  R     brush   R       << IMPOSSIBLE: the right foot can't brush: it bears all the weight (line 4)
         2                       R     spank   R       << IMPOSSIBLE: the right foot can't spank: it bears all the weight (line 4)
         3              ball!    L     ball!   L

    2 impossible strikes.

    """
  stderr = "tapsteps: the sheet marks 2 impossible strikes\n"
  with_tool(() => {
    expect run_on(bad) == CommandResult { exit_code: 1, stdout, stderr }
  })
}

test "each kind of impossible strike has its own reason" with scenarios {
  text = """
    routine
      1 2 3: ball! R scuff L hop!
      4 5: hop toe-drop ball!
      6 7 8: hop spank rest ball!
    """
  stdout = """
    8 counts at 120 a minute, straight

    bar  count  phrase  step      foot  strike    weight
      1  1              ball!     R     ball!     R
         2              scuff     R     scuff     R       << IMPOSSIBLE: the right foot can't scuff: it bears all the weight (line 2)
         3              hop!      L     hop!      R       << IMPOSSIBLE: the left foot can't hop: the weight is on the other foot (line 2)
         4              hop       R     hop       air
         4              toe-drop  R     toe-drop  air     << IMPOSSIBLE: the right foot can't drop its toe: both feet are in the air (line 3)
         5              ball!     L     ball!     L
         6              hop       L     hop       L       << IMPOSSIBLE: the left foot can't hop: nothing lands it within a count (line 4)
         6              spank     R     spank     L
         8              ball!     R     ball!     R

    4 impossible strikes.

    """
  stderr = "tapsteps: the sheet marks 4 impossible strikes\n"
  with_tool(() => {
    expect run_on(text) == CommandResult { exit_code: 1, stdout, stderr }
  })
}

test "options change the tempo and the side" with scenarios {
  with_tool(() => {
    printed = run_on(good, "--tempo 60 --mirror").stdout
    expect printed.contains("5 counts at 60 a minute")
    expect printed.contains("4&     mirror travel  flap       L     brush      R")
    expect printed.contains("2&     travel         flap       R     brush      L")
  })
}

test "bad input exits with 2" with scenarios {
  with_tool(() => {
    expect run_command("x")
      == CommandResult { exit_code: 2, stderr: "tapsteps: \"x\": no such file or folder\n" }
    expect refusal_of("routine\n1: bal")
      == "line 2: 'bal' isn't a basic strike, or a step that's defined above"
    expect run_on(good, "--tempo 0").exit_code == 2
  })
}

test "a value that's unreadable or out of range is refused" with scenarios {
  cases = [
    (
      "--bars",
      [
        "", "x", "-1", "1-", "1-2-3", "1,2", "1--2", "99999999999999999999",
        "1-9223372036854775807",
      ],
    ),
    ("--loop", ["", "x", "0", "101", "-1", "1.5"]),
    ("--count-in", ["", "x", "0", "17", "-1"]),
    ("--tempo", ["", "x", "0", "80,", ",80", "80,,90", "80,1001", "80-90"]),
  ]

  with_tool(() => {
    for (option, values) in cases {
      for value in values {
        expect refusal_of(sham, "{option}={value}").starts_with(option)
      }
    }
  })
}

test "a reader that goes away ends the tool with 141" with scenarios {
  with_tool(() => {
    write_file("r.tap", good)
    process = start_command("r.tap")
    process.close_output()
    expect process.wait_for_exit(1m) == 141
  })
}

const examples = embed "../examples/"

test "the examples can be danced on both sides, apart from the one with mistakes" with scenarios {
  (name, bytes) = examples[each(0..examples.size)]
  side = each("", "--mirror")
  with_tool(() => {
    verdict = if name == "mistakes.tap" {
      "5 impossible strikes."
    } else {
      "Every strike can be danced."
    }

    expect run_on(bytes.utf8() else panic("it's text"), side).stdout.lines().last() == verdict
  })
}

const readme: Str = embed "../README.md"
const flaps: Str = embed "../examples/flaps.tap"

test "README.md begins with a routine, its command and the sheet that it prints" with scenarios {
  [_, text, _, commands, _, stdout, ..] =
    readme.split_text("```\n").list() else panic("it has three blocks")
  options = commands.cut_text("tmp/main examples/flaps.tap ").1 else panic("it runs the routine")
  expect text == flaps
  with_tool(() => {
    expect run_on(text, options.trim().replace("/tmp/", "")) == CommandResult { stdout }
  })
}
