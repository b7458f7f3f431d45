// Runs the real main on a simulated machine, for the tests of the whole command.
import server/scenarios { CommandResult, read_file, read_file_bytes, run_command, write_file }
import ./main

pub const good = """
  title Flaps
  swing 2:1
  counts 4
  step flap = brush ball!
  step pullback = hop spank ball!
  phrase travel
    &1 2: flap heel-drop
  routine
    travel
    mirror travel
    a5: pullback
  """

pub const bad = "step shuffle = brush spank\nroutine\n1: ball!\n&2: R shuffle\n3: ball!"

pub const sham = """
  tempo 144
  swing 2:1
  counts 4
  step shuffle = brush spank
  phrase sham
    0&1: shuffle ball!
    2 3: toe heel-drop
    4: rest
  routine
    sham
    mirror sham
    sham
  """

pub fn with_tool(scene: fn()) { scenarios.run(main.main, autostart: false, scene) }

// Saves a routine as r.tap, and runs the tool on it.
pub fn run_on(text: Str, options: Str = "") -> CommandResult {
  write_file("r.tap", text)
  run_command("r.tap {options}")
}

// Returns the message, having checked that nothing was printed, saved or changed.
pub fn refusal_of(text: Str, options: Str = "") -> Text {
  ran = run_on(text, "{options} --wav drill.wav --svg drill.svg")
  expect ran.exit_code == 2 and ran.stdout == ""
  expect read_file_bytes("drill.wav") is none and read_file("drill.svg") is none
  expect read_file("r.tap") == text
  expect ran.stderr.starts_with("tapsteps: ") and ran.stderr.ends_with("\n")
  ran.stderr.trim_prefix("tapsteps: ").trim_suffix("\n")
}
