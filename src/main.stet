// The tapsteps command. This is the only module that reads or writes files.
import cli
import io
import system
import ./picture
import ./plans { Bars, CountIn, Passes, Plan, Tempos }
import ./practice { Track }
import ./recording { Recording }
import ./routine { Routine }
import ./sheet

// Only `run` saves anything, and no file is changed in any other way.
claim never uses files except [io.read_text, io.is_same_file, io.save_with]
claim never uses io.save_with except [run]

// Prints the count sheet of a tap routine, and marks the strikes that the dancer's weight rules
// out.
data Options {
  file: cli.File,
  wav: cli.File?,  // save the sound here
  svg: cli.File?,  // save the count sheet here, as a picture
  tempo: Tempos?,  // beats a minute, in place of the routine's own; 80,100 gives a round at each
  mirror: Bool,  // dance the whole routine on the other side
  bars: Bars?,  // practice just these bars, as in 3 or 3-4
  passes: Passes = 1,  // dance it this many times without a break
  alternate: Bool,  // mirror every second pass
  count_in: CountIn?,  // click on this many counts before the first pass
  click: Bool,  // click on every count
  nonstop: Bool,  // run each tempo's round straight into the next
}

Options is cli.Cli {
  file as "ROUTINE",
  wav as "--wav FILE",
  svg as "--svg FILE",
  tempo as "--tempo BPM",
  bars as "--bars A-B",
  passes as "--loop N",
  count_in as "--count-in N"
}

// The ways that a run can fail. Each one holds the message for the user.
type Failure = bad_input(Text) | write_failed(Text)

fn load(options: Options) -> Routine {
  claim if succeeds {
    routine.is_heard_in_order(result.dance.strikes, result.timing.swing)
  }

  text = io.read_text(options.file.path()) catch e { fail Failure.bad_input("{e}") }
  var loaded = routine.parse(text) catch e { fail Failure.bad_input("line {e.line}: {e.message}") }
  if options.mirror { loaded.dance = loaded.dance.mirrored() }
  loaded
}

// Refuses an output that's a file which has to be kept. `what` names that file.
fn check_differs(kept: Path, output: Path, what: Str) {
  claim if succeeds { io.is_same_file(kept, output) returned false }

  is_same = io.is_same_file(kept, output) catch e { fail Failure.write_failed("{e}") }
  if is_same { fail Failure.bad_input("an output would overwrite {what}") }
}

fn save(input: Path, output: Path, fill: fn(fn([u8]) fails io.Error) fails io.Error) {
  // The routine's own file is never written over.
  claim before io.save_with(path, _, _) { io.is_same_file(input, path) returned false }

  check_differs(input, output, "the routine")
  io.save_with(output, add => fill(add)) catch e { fail Failure.write_failed("{e}") }
}

// Without practice options, only the tempo can be at fault, so the message names no others.
fn too_long(plan: Plan) -> Str {
  if plan.is_plain() {
    "at this tempo, the routine is too long for a WAV file"
  } else {
    "the track is too long for a WAV file, so change --tempo, --loop or --bars"
  }
}

// Returns the number of impossible strikes.
fn run(options: Options) -> Int {
  // The file that's compared with each output is the routine's own.
  claim before io.save_with(path, _, _) {
    io.is_same_file(options.file.path(), path) returned false
  }

  // The sound and both sheets are made from the chosen strikes, as they were judged in the whole
  // routine.
  claim before Recording.of(shown) { shown.is_judged_in_place() }
  claim before picture.write(shown, _) { shown.is_judged_in_place() }
  claim before sheet.text(shown) { shown.is_judged_in_place() }

  loaded = load(options)
  plan = Plan {
    bars: options.bars,
    passes: options.passes,
    alternates: options.alternate,
    tempos: options.tempo,
    count_in: options.count_in,
    clicks: options.click,
    nonstop: options.nonstop,
  }

  track = Track.of(loaded, plan) catch e { fail Failure.bad_input(e.message) }
  if options.wav is some(file) {
    sound = Recording.of(track) catch _ { fail Failure.bad_input(too_long(plan)) }

    save(options.file.path(), file.path(), add => sound.write(add))
  }

  if options.svg is some(file) {
    // This is asked once the WAV exists, since two names for a missing file can't be compared.
    if options.wav is some(wav) { check_differs(wav.path(), file.path(), "the WAV") }
    save(options.file.path(), file.path(), add => picture.write(track, add))
  }

  io.with_stdout(add => add(sheet.text(track))) catch e {
    fail Failure.write_failed("the count sheet is incomplete: {e.text()}")
  }

  sheet.count_faults(track.dance)
}

// Prints the message on standard error, with any control characters escaped, and returns the code.
fn report(exit_code: u8, message: Str) -> u8 {
  io.report(exit_code, "tapsteps: {system.unquoted_line(message)}")
}

fn main() -> u8 {
  options = cli.read<Options>("tapsteps") catch e { return cli.report(e) }
  faults = run(options) catch failure {
    return match failure {
      :bad_input(message) => report(2, message)
      :write_failed(message) => report(3, message)
    }
  }

  if faults == 0 {
    0
  } else {
    report(1, "the sheet marks {faults.with_noun("impossible strike")}")
  }
}
