import ./drawn { DrawnRoutine, Score, ticks_per_beat }
import ./plans { Bars, CountIn, Plan, Tempos }
import ./routine { Routine }
import ./schedule { is_heard }
import ./strikes { Kind, Transfer, can_transfer }
import ./timing { Offset, Tempo }
import ./tracks { nonstop_at, track_of }

fn recording_of(text: Str, plan: Plan = Plan {}) -> Recording { Recording.of(track_of(text, plan)) }

fn Recording.bytes(self) -> List<u8> {
  var bytes = List<u8>()
  @write(piece => bytes.extend(piece))
  bytes
}

// Channel 0 is the left one.
fn samples(bytes: [u8], channel: Int) -> List<u16> {
  List.filled_by(
    (bytes.size - 44) / 4,
    at => bytes.le16(44 + 4 * at + 2 * channel) else panic("whole"),
  )
}

// Returns each frame where sound follows a stretch of silence.
fn onsets(bytes: [u8], channel: Int) -> List<Int> {
  var found = List<Int>(), quiet = 1000
  for at, sample in samples(bytes, channel) {
    if sample != 0 and quiet >= 1000 { found.push(at) }
    quiet = if sample == 0 { quiet + 1 } else { 0 }
  }

  found
}

test "each foot is heard on its own side, on its swung count" {
  bytes = recording_of("tempo 60\nswing 2:1\nroutine\n&1: brush ball! x2").bytes()
  expect onsets(bytes, 1) == [29_400, 44_100]
  expect onsets(bytes, 0) == [73_500, 88_200]
  expect bytes.size == 44 + 4 * 3 * 44_100 and bytes.le32(40) == u32(4 * 3 * 44_100)
}

test "every basic strike that can be danced is heard, apart from a takeoff" {
  kind = each(Kind.all)
  transfer = each(Transfer.all)
  if not can_transfer(kind.motion, transfer) { return }
  word = "{kind.word}{transfer.mark}"
  if word == "hop" { return }
  bytes = recording_of("tempo 1000\nroutine\n1: R {word}").bytes()
  expect onsets(bytes, 1) == [0] and onsets(bytes, 0) == []
}

test "an impossible strike and a takeoff are silent" {
  bytes = recording_of("tempo 60\nroutine\n1 2 3 4: ball! R brush hop rest R ball!").bytes()
  expect onsets(bytes, 1) == [0, 132_300]
  expect samples(bytes, 0).all(sample => sample == 0)
}

test "a routine with nothing to hear is silence" {
  bytes = recording_of("routine\n1: hop rest").bytes()
  expect bytes.size == 44 + 4 * 22_050 and bytes[44..].all(byte => byte == 0)
}

test "a sound that crosses a block or the last count is whole" {
  on_beat = samples(recording_of("tempo 1000\nroutine\n1: stamp").bytes(), 1)
  late = samples(recording_of("tempo 1000\nroutine\n1&: rest stamp").bytes(), 1)
  expect on_beat.size == sounds.length and late[1323..] == on_beat
}

// Adds every sound into one list that's as long as the recording, with no blocks.
fn plain_mix(recording: Recording, foot: Foot) -> List<F64> {
  var levels = List.filled(recording.frames, 0.0)
  for at, hit in recording.hits {
    if hit.foot != foot { continue }
    for i, level in sounds.of_move(hit.move, at % variations) { levels[hit.frame + i] += level }
  }

  for click in recording.clicks {
    for i, level in sounds.click(click.is_high) { levels[click.frame + i] += level }
  }

  levels
}

fn is_mixed_plainly(recording: Recording) -> Bool {
  recording.bytes()[44..] == wav.encode(plain_mix(recording, :left), plain_mix(recording, :right))
}

test "one foot's sounds ring on under its next ones" {
  text = "tempo 180\nroutine\n1e&a: heel spank ball! heel-drop x3"
  expect is_mixed_plainly(recording_of(text))
}

// A hit comes some thirds of a block after the one before it, or a frame more.
type Thirds = Int where 0 <= it <= 7
data DrawnHit { thirds: Thirds, is_late: Bool, foot: Foot, move: Move }
type DrawnHits = List<DrawnHit> where it.size <= 5

test "mixing in blocks gives what mixing all at once does" (
  drawn_hits: DrawnHits,
  starts_early: Bool,
) {
  var hits = List<Hit>(), frame = if starts_early { sounds.length - 1 } else { 0 }
  for hit in drawn_hits {
    frame += hit.thirds * sounds.length / 3 + if hit.is_late { 1 } else { 0 }
    hits.push(Hit { frame, foot: hit.foot, move: hit.move })
  }

  expect is_mixed_plainly(Recording { hits, frames: frame + sounds.length })
}

test "the mirror image swaps the channels exactly" {
  plain = routine.parse("routine\n&a1 2: brush spank ball! heel-drop x3\n7 7: hop ball+ ball+")
  bytes = Recording.of(Track.of(plain)).bytes()
  mirrored = Recording.of(Track.of(Routine { ..plain, dance: plain.dance.mirrored() })).bytes()
  expect samples(bytes, 0) == samples(mirrored, 1) and samples(bytes, 1) == samples(mirrored, 0)
  expect samples(bytes, 0) != samples(bytes, 1)
}

test "a routine that a WAV can't hold is refused" {
  expect recording_of("tempo 1\nroutine\n406: toe") fails TooLong {}
}

test "a recording of some bars starts on their pickup's beat, and ends with the last bar" {
  text = "tempo 60\ncounts 4\nroutine\n1 &5 6: ball! brush ball! toe"
  bytes = recording_of(text, Plan { bars: Bars { first: 2, last: 2 } }).bytes()
  expect onsets(bytes, 0) == [22_050, 44_100] and onsets(bytes, 1) == [88_200]
  expect bytes.size == 44 + 4 * 5 * 44_100
}

test "a pass's pickup is heard in the end of the pass before" {
  text = "tempo 60\nroutine\n&1 2: brush ball! rest"
  bytes = recording_of(text, Plan { passes: 2, alternates: true }).bytes()
  expect onsets(bytes, 1) == [22_050, 44_100] and onsets(bytes, 0) == [110_250, 132_300]
  expect bytes.size == 44 + 4 * 5 * 44_100
}

test "each tempo has a round, and an empty bar at that tempo comes before the next" {
  text = "counts 3\nroutine\n&1 2: R toe rest R toe"
  bytes = recording_of(text, Plan { tempos: Tempos { list: [60, 130, 90] } }).bytes()

  // A round and its empty bar are 6 beats, which at 130 are 122,123.08 frames.
  expect onsets(bytes, 1) == [22_050, 88_200, 274_777, 305_308, 401_423, 445_523]
  expect bytes.size == 44 + 4 * (264_600 + 122_123 + 88_200)
}

test "a sound rings on into the next round" {
  text = "counts 1\nroutine\n1: stamp"
  recording = recording_of(text, Plan { tempos: Tempos { list: [1000, 1000] } })
  expect recording.hits.map(hit => hit.frame) == [0, 5292] and is_mixed_plainly(recording)
  expect recording.frames == 5292 + sounds.length
}

// Each click's beat of the recording, at 60 a minute, with a "!" if it's high.
fn clicks_in(text: Str, plan: Plan) -> Text {
  recording_of("tempo 60\n{text}", plan).clicks
    .map(click => "{F64(click.frame) / 44_100.0}{if click.is_high { "!" } else { "" }}")
    .join(" ")
}

test "the count-in leads up to the first pass, under any pickup" {
  text = "counts 3\nroutine\n&0 2: toe toe toe"
  expect clicks_in(text, Plan { count_in: 1 }) == "1"
  expect clicks_in(text, Plan { count_in: 7 }) == "0 1! 2 3 4! 5 6"
  expect clicks_in(text, Plan { clicks: true }) == "2! 3"
  expect clicks_in(text, Plan {}) == ""
}

test "the click is high on the routine's own count 1, and stops between rounds" {
  text = "counts 2\nroutine\n3: toe"
  expect clicks_in(text, Plan { passes: 2, clicks: true }) == "0! 1 2! 3! 4 5!"
  tempos = Tempos { list: [60, 120] }
  expect clicks_in(text, Plan {
    bars: Bars { first: 2, last: 2 },
    tempos,
    count_in: 1,
    clicks: true,
  }) == "0 1! 2 5 5.5! 6"
}

test "a click is the same on both sides, and never makes the recording longer" {
  bytes = recording_of("tempo 1000\nroutine\n4: hop rest", Plan { clicks: true }).bytes()
  expect onsets(bytes, 0) == [0, 2646, 5292, 7938] and samples(bytes, 0) == samples(bytes, 1)
  expect bytes.size == 44 + 4 * 4 * 2646
}

test "clicks are mixed whole, under the strikes and across blocks" {
  text = "tempo {each(301, 317, 1000)}\nroutine\n1e&a: heel spank ball! heel-drop x4"
  expect is_mixed_plainly(recording_of(text, Plan { count_in: 2, clicks: true }))
}

test "a second round at one tempo is the first again, a bar later" (
  drawn_routine: DrawnRoutine,
  count_in: CountIn?,
) {
  written = drawn_routine.written() else return
  plan = Plan { count_in, clicks: true }
  once = recording_of(written.text, plan)
  twice = recording_of(written.text, Plan { ..plan, tempos: Tempos { list: [120, 120] } })
  start = min(written.score.notes[0].tick.floor_div(ticks_per_beat), 1 - (count_in else 0))
  gap = (written.score.beats + 1 - start + 8) * 22_050
  expect twice.hits == once.hits + once.hits.map(hit => Hit { ..hit, frame: hit.frame + gap })
  expect twice.clicks
    == once.clicks + once.clicks.map(click => Click { ..click, frame: click.frame + gap })
  expect twice.frames == once.frames + gap
}

test "sixths and twelfths are heard where they're written, under a swing" {
  sixths = "1 (1/6) (2/6) (3/6) (4/6) (5/6): ball! ball! ball! ball! ball! ball!"
  even = recording_of("tempo 60\nswing 2:1\nroutine\n{sixths}\n2 (2/4): ball! ball!")
  expect even.hits.map(hit => hit.frame)
    == [0, 7350, 14_700, 22_050, 29_400, 36_750, 44_100, 73_500]

  phrase = "phrase p\n(3/6)1 (3/12) &: brush ball! toe heel\n2: rest"
  looped = recording_of("tempo 60\nswing 3:2\ncounts 2\n{phrase}\nroutine\np\nmirror p", Plan {
    bars: Bars { first: 2, last: 2 },
    passes: 2,
    alternates: true,
  })

  expect looped.hits.map(hit => hit.frame)
    == [22_050, 44_100, 55_125, 70_560, 110_250, 132_300, 143_325, 158_760]
}

test "a nonstop round's pickup keeps the tempo of the round before" {
  sham = "phrase sham\n0&1: brush spank ball!\n2 3: toe heel-drop\n4: rest"
  drill = recording_of(
    "swing 2:1\ncounts 4\n{sham}\nroutine\nsham\nmirror sham\nsham",
    nonstop_at([80, 130], Plan { bars: Bars { first: 2, last: 3 }, count_in: 4, clicks: true }),
  )
  expect drill.hits[10..14].map(hit => hit.frame) == [363_825, 385_875, 396_900, 417_254]
  expect drill.hits.size == 20 and drill.frames == 559_731
  expect drill.clicks.size == 20 and drill.clicks[12] == Click { frame: 396_900, is_high: true }

  flaps = recording_of("counts 4\nroutine\n&1: brush ball! x4", nonstop_at([120, 100]))
  expect flaps.hits[8..11].map(hit => hit.frame) == [99_225, 110_250, 123_480]
  expect flaps.frames == 216_090 and is_mixed_plainly(flaps)
}

test "a pickup can reach back through more than one round" {
  drill = recording_of("routine\n&0 1: R toe R toe rest", nonstop_at([60, 120, 30, 60]))

  // The rounds' only counts begin 2, 3, 3.5 and 5.5 seconds in.
  expect drill.hits.map(hit => F64(hit.frame) / 44_100.0)
    == [0.5, 1.0, 1.5, 2.0, 2.5, 3.0, 3.25, 3.5]
  expect drill.frames == 13 * 22_050
}

test "a nonstop track has one count-in, and the click carries on" {
  text = "counts 2\nroutine\n3: toe"
  expect clicks_in(text, nonstop_at([60, 120, 30], Plan { count_in: 2 })) == "0! 1"
  expect clicks_in(text, nonstop_at([60, 120, 30], Plan { count_in: 1, clicks: true }))
    == "0 1! 2 3! 4! 4.5 5! 5.5! 7.5 9.5!"
}

test "the WAV's limit is for all the nonstop rounds, with no bar between them" {
  expect recording_of("routine\n202: toe", nonstop_at([1, 1])).frames == 404 * 60 * 44_100
  expect recording_of("routine\n203: toe", nonstop_at([1, 1])) fails TooLong {}
}

type SeveralTempos = List<Tempo> where 2 <= it.size <= 4

// The length of `part / parts` beats, to the nearest frame.
fn frames_for(part: Int, parts: Int, tempo: Int) -> Int {
  (2 * part * 60 * 44_100 + parts * tempo) / (2 * parts * tempo)
}

test "a nonstop track is danced to one unbroken run of counts" (
  drawn_routine: DrawnRoutine,
  count_in: CountIn?,
  tempos: SeveralTempos,
) {
  written = drawn_routine.written() else return
  read = routine.parse(written.text)

  // practice.tests has a model of which tracks are refused.
  track = Track.of(read, nonstop_at(tempos, Plan { count_in, clicks: true })) catch _ { return }
  Score { notes, beats, .. } = written.score
  start = min(notes[0].tick.floor_div(ticks_per_beat), 1 - (count_in else 0))

  // Each beat from `start` on: its round's first frame and tempo, and its place in that round.
  var run = List<(Int, Int, Int)>(), origin = 0
  for at, tempo in tempos {
    length = if at == 0 { beats + 1 - start } else { beats }
    for place in 0..length { run.push((origin, tempo, place)) }
    origin += frames_for(length, 1, tempo)
  }

  var hits = List<Int>()
  for round in 0..tempos.size {
    for judged in track.dance.filter(judged => is_heard(judged)) {
      (from, tempo, place) = run[judged.strike.count.beat + round * beats - start]
      Offset { part, parts } = read.timing.swing.offset(judged.strike.count)
      hits.push(from + frames_for(place * parts + part, parts, tempo))
    }
  }

  if wav.Frames.of(origin + sounds.length) is none { return }
  recording = Recording.of(track)
  expect recording.hits.map(hit => hit.frame) == hits and hits.is_sorted()
  expect recording.clicks.map(click => click.frame) == run[1 - (count_in else 0) - start..].map(
    ((from, tempo, place)) => from + frames_for(place, 1, tempo)
  )
  expect recording.frames == max(origin, hits.last().map(last => last + sounds.length) else 0)
}
