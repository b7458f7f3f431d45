// When a count sounds: swing, tempo and the audio frame that it falls on.
import ./counts { Count, is_halved }

pub const frame_rate = 44_100

pub type Tempo = Int where 1 <= it <= 1000  // beats a minute
pub type Share = Int where 1 <= it <= 100

// How a beat is shared between the time before its "&" and the time after. 1:1 is straight.
pub data Swing { before: Share = 1, after: Share = 1 }

// How far through its beat a count is heard.
pub data Offset { part: Int, parts: Int } where 0 <= part < parts <= 200_000

pub data Timing { tempo: Tempo = 120, swing: Swing = Swing {} }

pub fn Swing.is_straight(self) -> Bool { @before == @after }

// Stretches the first half of the beat, and squeezes the second half to fit.
pub fn Swing.offset(self, count: Count) -> Offset {
  // The beat itself stays put, and so does everything when there's no swing.
  claim (result.part == 0) == (count.part == 0)
  claim if @before == @after { result.part * count.parts == count.part * result.parts }

  // The "&" divides the beat in just the ratio that was asked for.
  claim if count.part == 1 and count.parts == 2 {
    result.part * @after == (result.parts - result.part) * @before
  }

  // The "e" is halfway from the beat to the "&", and the "a" is halfway from there to the next
  // beat.
  spec whole = @before + @after
  claim if count.part == 1 and count.parts == 4 {
    result.part * 2 * whole == result.parts * @before
  }

  claim if count.part == 3 and count.parts == 4 {
    (result.parts - result.part) * 2 * whole == result.parts * @after
  }

  // Eighths and finer halves likewise keep their place within their own half of the beat.
  claim if is_halved(count) {
    if 2 * count.part <= count.parts {
      result.part * whole * count.parts == 2 * count.part * @before * result.parts
    } else {
      (result.parts - result.part) * whole * count.parts
        == 2 * (count.parts - count.part) * @after * result.parts
    }
  }

  // Triplets, fifths, sixths and all the rest are left alone.
  claim if not is_halved(count) { result.part == count.part and result.parts == count.parts }

  if not count.swings() { return Offset { part: count.part, parts: count.parts } }
  parts = count.parts * (@before + @after)
  past_half = 2 * count.part - count.parts
  if past_half <= 0 { return Offset { part: 2 * count.part * @before, parts } }
  Offset { part: count.parts * @before + past_half * @after, parts }
}

// The harm that a swing could do is to move a fraction that wasn't written in halves, whatever its
// lowest terms are.
pub proof fn other_fractions_stay_put(written: Count, swing: Swing) {
  require not is_halved(written)

  spec heard = swing.offset(written.simplified(not swing.is_straight()))
  claim heard.part * written.parts == written.part * heard.parts
}

// Returns whether one count is still heard before another, once both have been swung.
pub fn Swing.is_heard_before(self, early: Count, late: Count) -> Bool {
  claim result == is_earlier(early.beat, @offset(early), late.beat, @offset(late))

  if early.beat != late.beat { return early.beat < late.beat }
  first = @offset(early)
  second = @offset(late)
  first.part * second.parts < second.part * first.parts
}

pub fn Swing.is_heard_with(self, one: Count, other: Count) -> Bool {
  not @is_heard_before(one, other) and not @is_heard_before(other, one)
}

// Whether one moment comes before another, in exact fractions of a beat.
pub spec fn is_earlier(beat: Int, offset: Offset, later_beat: Int, later: Offset) -> Bool {
  (beat * offset.parts + offset.part) * later.parts
    < (later_beat * later.parts + later.part) * offset.parts
}

// Whether a strike on `late` may be written after one on `early`.
pub spec fn Swing.keeps_order(self, early: Count, late: Count) -> Bool {
  (early.is_with(late) and @is_heard_with(early, late)) or @is_heard_before(early, late)
}

// Whether `frame` is within half a frame of the moment that's `beats + offset` beats in.
pub spec fn is_nearest(frame: Int, beats: Int, offset: Offset, tempo: Int) -> Bool {
  unit = tempo * offset.parts
  exact = (beats * offset.parts + offset.part) * 60 * 44_100
  -unit <= 2 * (frame * unit - exact) <= unit
}

pub spec fn is_on_beat(frame: Int, beats: Int, tempo: Int) -> Bool {
  is_nearest(frame, beats, no_offset, tempo)
}

pub const no_offset = Offset { part: 0, parts: 1 }

// A moment that's halfway between two frames goes to the later one.
pub spec fn nearest_frame(beats: Int, offset: Offset, tempo: Tempo) -> Int {
  claim is_nearest(result, beats, offset, tempo)
  claim if beats >= 0 { result >= 0 }

  unit = tempo * offset.parts
  (2 * (beats * offset.parts + offset.part) * 60 * 44_100 + unit).floor_div(2 * unit)
}

// Each frame is worked out from the start and rounded once, which is why a routine can't drift.
fn Timing.frame_after(self, beats: Int, offset: Offset) -> Int {
  require beats >= 0
  claim is_nearest(result, beats, offset, @tempo)
  claim result == nearest_frame(beats, offset, @tempo)

  unit = @tempo * offset.parts
  exact = (beats * offset.parts + offset.part) * 60 * frame_rate
  (2 * exact + unit) / (2 * unit)
}

// Returns the frame that's a whole number of beats into a recording.
pub fn Timing.beat_frame(self, beats: Int) -> Int {
  claim is_on_beat(result, beats, @tempo) and result >= 0
  claim result == nearest_frame(beats, no_offset, @tempo)

  @frame_after(beats, no_offset)
}

// Returns the frame of a count, in a recording that begins on the beat `start`.
pub fn Timing.frame(self, count: Count, start: Int) -> Int {
  require -100 <= start <= count.beat
  claim result >= 0
  claim is_nearest(result, count.beat - start, @swing.offset(count), @tempo)
  claim result == nearest_frame(count.beat - start, @swing.offset(count), @tempo)

  @frame_after(count.beat - start, @swing.offset(count))
}

// `first` is the fraction a/b rounded, and `second` is c/d rounded.
proof fn rounding_keeps_order(first: Int, a: Int, b: Int, second: Int, c: Int, d: Int) {
  require b > 0, d > 0, a * d < c * b, 2 * (first * b - a) <= b, -d <= 2 * (second * d - c)
  claim first <= second
}

proof fn nearest_keeps_order(
  first: Int,
  beats: Int,
  early: Offset,
  second: Int,
  later_beats: Int,
  late: Offset,
  tempo: Int,
) {
  require tempo > 0, is_earlier(beats, early, later_beats, late)
  require is_nearest(first, beats, early, tempo), is_nearest(second, later_beats, late, tempo)
  claim first <= second

  spec a = beats * early.parts + early.part
  spec c = later_beats * late.parts + late.part
  rounding_keeps_order(
    first,
    a * 60 * 44_100,
    tempo * early.parts,
    second,
    c * 60 * 44_100,
    tempo * late.parts,
  )
}

// Rounding to frames never swaps two strikes.
pub proof fn frames_keep_order(
  beats: Int,
  early: Offset,
  later_beats: Int,
  late: Offset,
  tempo: Tempo,
) {
  spec first = nearest_frame(beats, early, tempo)
  spec second = nearest_frame(later_beats, late, tempo)

  require is_earlier(beats, early, later_beats, late)

  claim first <= second

  nearest_keeps_order(first, beats, early, second, later_beats, late, tempo)
}

proof fn equal_fractions_round_alike(a: Int, b: Int, c: Int, d: Int) {
  require b > 0, d > 0, a * d == c * b
  claim a.floor_div(b) == c.floor_div(d)

  spec whole = a.floor_div(b)
  prove whole * b * d <= a * d < (whole + 1) * b * d
}

// One moment has one frame, whatever terms it's given in.
pub proof fn one_moment_has_one_frame(beats: Int, one: Offset, other: Offset, tempo: Tempo) {
  require one.part * other.parts == other.part * one.parts
  claim nearest_frame(beats, one, tempo) == nearest_frame(beats, other, tempo)

  equal_fractions_round_alike(
    2 * (beats * one.parts + one.part) * 60 * 44_100 + tempo * one.parts,
    2 * (tempo * one.parts),
    2 * (beats * other.parts + other.part) * 60 * 44_100 + tempo * other.parts,
    2 * (tempo * other.parts),
  )
}

// At the fastest tempo, a beat is 2,646 frames, and rounding can take one of them.
pub proof fn beats_are_apart(first: Int, beats: Int, second: Int, later_beats: Int, tempo: Tempo) {
  require beats < later_beats,
    is_on_beat(first, beats, tempo),
    is_on_beat(second, later_beats, tempo)
  claim first + 2645 <= second
}
