// The files that the command saves, and those that it refuses to.
import server/scenarios {
  CommandResult, check_all_or_nothing, read_file, read_file_bytes, write_file,
}
import ./command { bad, good, refusal_of, run_on, with_tool }

test "the WAV is saved, even if some strikes are impossible" with scenarios {
  with_tool(() => {
    expect run_on(bad, "--wav out.wav --tempo 180").exit_code == 1
    bytes = read_file_bytes("out.wav") else panic("it was saved")
    expect bytes.starts_with("RIFF") and bytes.size == 44 + 4 * 44_100
  })
}

test "the picture is saved, but not over the WAV" with scenarios {
  with_tool(() => {
    expect run_on(good, "--svg out.svg --wav out.wav").exit_code == 0
    expect read_file("out.svg") is some(svg) and svg.contains(">Flaps</text>")
    expect run_on(good, "--svg both --wav ./both")
      == CommandResult { exit_code: 2, stderr: "tapsteps: an output would overwrite the WAV\n" }

    expect run_on("routine\n  1 2: stamp! stamp!\n", "--wav same --svg ./same")
      == CommandResult { exit_code: 2, stderr: "tapsteps: an output would overwrite the WAV\n" }
    expect read_file_bytes("same") is some(wav)
      and wav.starts_with("RIFF")
      and wav.size == 44 + 4 * 44_100
  })
}

test "a long title and crowded names are on both sheets" with scenarios {
  title = "Intermediate adults, spring term: time steps and the Shim Sham break"
  text = "title {title}\ncounts 4\nswing 2:1\nroutine\n  1&a2: ball! heel-drop toe-drop heel-drop\n"
  stdout = """
    {title}
    2 counts at 120 a minute, swing 2:1

    bar  count  phrase  step       foot  strike     weight
      1  1              ball!      R     ball!      R
         1&             heel-drop  R     heel-drop  R
         1a             toe-drop   R     toe-drop   R
         2              heel-drop  R     heel-drop  R

    Every strike can be danced.

    """
  with_tool(() => {
    expect run_on(text, "--svg r.svg") == CommandResult { stdout }
    expect read_file("r.svg") is some(svg) and svg.contains(">{title}<")
  })
}

test "--mirror and --tempo give the files that the routine would, if it said so itself"
    with scenarios {
  with_tool(() => {
    phrase = "phrase p\n1 &2: ball! R brush heel\nroutine\n"
    asked = run_on("tempo 100\n{phrase}p", "--mirror --tempo 400 --wav a.wav --svg a.svg")
    expect asked.exit_code == 1
    expect asked.stdout == run_on("tempo 400\n{phrase}mirror p", "--wav w.wav --svg w.svg").stdout
    expect read_file_bytes("a.wav") is some(wav) and read_file_bytes("w.wav") == wav
    expect read_file("a.svg") is some(svg) and read_file("w.svg") == svg
  })
}

test "the routine is never overwritten" with scenarios {
  option = each("--wav", "--svg")
  text = each(good, "routine\n  1 2: stamp! stamp!\n")
  with_tool(() => {
    expect run_on(text, "{option} ./r.tap")
      == CommandResult { exit_code: 2, stderr: "tapsteps: an output would overwrite the routine\n" }
    expect read_file("r.tap") == text
  })
}

test "a WAV that can't be made or saved is reported" with scenarios {
  with_tool(() => {
    expect refusal_of("tempo 1\nroutine\n500: toe")
      == "at this tempo, the routine is too long for a WAV file"
    expect run_on(good, "--wav missing/out.wav").exit_code == 3
  })
}

test "a WAV that's too long is blamed on the track if any option adds to the routine"
    with scenarios {
  option = each("--click", "--count-in 1", "--bars 1-51", "--loop 2", "--alternate")
  with_tool(() => {
    expect refusal_of("routine\n  406: toe\n", "--tempo 1 {option}")
      == "the track is too long for a WAV file, so change --tempo, --loop or --bars"
  })
}

test "whatever fails, the WAV is the old one or the new one" with scenarios {
  with_tool(() => {
    write_file("short", "tempo 1000\nroutine\n1: toe")
    write_file("out.wav", "old")
    check_all_or_nothing("short --wav out.wav")
  })
}
