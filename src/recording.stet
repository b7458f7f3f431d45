// Turns a track into sound, with each foot on its own channel, and clicks on both.
import ./counts { Count }
import ./loops { later }
import ./nonstop { can_run_on }
import ./practice { Track }
import ./sounds { Sound }
import ./strikes { Foot, Move }
import ./timing {
  Offset, Swing, Timing, frames_keep_order, is_earlier, is_on_beat, nearest_frame, no_offset,
}
import ./wav
import ./weight { Judged }

const variations = 3

data Hit { frame: Int, foot: Foot, move: Move }
data Click { frame: Int, is_high: Bool }

// The hits and the clicks are each in the order that they're heard.
pub type Recording { hits: List<Hit>, clicks: List<Click> = [], frames: wav.Frames }
  claim is_in_order(@hits)
  claim are_in_order(@clicks)

pub data TooLong {}

// One time through the track, at one tempo. It's timed from its beat `start`, which is on the frame
// `origin`.
data Round { start: Int, origin: Int, timing: Timing }

fn Round.beat_frame(self, beat: Int) -> Int { @origin + @timing.beat_frame(beat - @start) }

// Returns the frame of a count in the last of some rounds, whose passes take `beats` each time. A
// pickup that's before its round's start falls in the round before, and is timed as part of that.
fn frame_in(rounds: [Round], count: Count, beats: Size) -> Int {
  require not rounds.is_empty()
  spec swing = rounds[0].timing.swing
  claim if have_swing(rounds, swing) {
    result == frame_of(rounds, count.beat, swing.offset(count), beats)
  }

  round = rounds[rounds.size - 1]
  if count.beat < round.start {
    return frame_in(rounds[..rounds.size - 1], later(count, beats), beats)
  }

  round.origin + round.timing.frame(count, round.start)
}

fn is_heard(judged: Judged) -> Bool {
  claim if judged.fault is not none { not result }
  claim if judged.fault is none and judged.strike.move.kind != :hop { result }

  // `hop!` is heard as it lands, and a plain `hop` only leaves the floor.
  claim if judged.fault is none and judged.strike.move.kind == :hop {
    result == (judged.strike.move.transfer == :whole)
  }

  judged.fault is none and not judged.strike.move.is_takeoff()
}

// Returns the hits of the last of some rounds.
fn schedule(dance: [Judged], rounds: [Round], beats: Size) -> List<Hit> {
  require not rounds.is_empty()
  spec swing = rounds[0].timing.swing

  // There's one hit for each strike that's heard, on its own foot and its nearest frame.
  spec heard = dance.filter(judged => is_heard(judged))
  claim result.size == heard.size
  claim every i in 0..heard.size {
    strike = heard[i].strike
    result[i].foot == strike.foot
      and result[i].move == strike.move
      and if have_swing(rounds, swing) {
        result[i].frame == frame_of(rounds, strike.count.beat, swing.offset(strike.count), beats)
      }
  }

  dance.filter(judged => is_heard(judged)).map(judged => {
    strike = judged.strike
    Hit { frame: frame_in(rounds, strike.count, beats), foot: strike.foot, move: strike.move }
  })
}

fn schedule_clicks(track: Track, round: Round, at: Int) -> List<Click> {
  // There's one click for each count of the count-in, and of the passes if that was asked for. Each
  // is on its nearest frame.
  spec count_in = if track.plan.nonstop and at > 0 { 0 } else { track.plan.count_in else 0 }
  claim result.size
    == count_in + if track.plan.clicks { track.plan.passes * track.section.beats } else { 0 }
  claim every i in 0..result.size {
    beat = track.section.first - count_in + i
    result[i].is_high == track.is_count_one(beat)
      and is_on_beat(result[i].frame - round.origin, beat - round.start, round.timing.tempo)
  }

  claim every click in result { click.frame >= round.origin }

  clicked = track.clicked(at)
  List.filled_by(clicked.beats, i => {
    beat = clicked.first + i
    Click { frame: round.beat_frame(beat), is_high: track.is_count_one(beat) }
  })
}

// Each round is followed by an empty bar at its own tempo, unless it runs into the next.
fn rounds_of(track: Track) -> List<Round> {
  spec tempos = track.tempos().list
  claim result.size == tempos.size and result[0].origin == 0
  claim every i in 0..tempos.size {
    result[i].timing == Timing { tempo: tempos[i], swing: track.routine.timing.swing }
      and result[i].start
        == if track.plan.nonstop and i > 0 { track.section.first } else { track.round_start(0) }
  }

  claim every i in 1..tempos.size {
    is_on_beat(
      result[i].origin - result[i - 1].origin,
      track.section.first
        + track.plan.passes * track.section.beats
        + (if track.plan.nonstop { 0 } else { track.routine.bar_size })
        - result[i - 1].start,
      tempos[i - 1],
    )
  }

  claim are_laid_out(result, track.all_passes().end(), track.all_passes().beats)

  end = track.all_passes().end()
  gap = if track.plan.nonstop { 0 } else { track.routine.bar_size }
  var rounds = List<Round>(), origin = 0
  for at, tempo in track.tempos().list {
    invariant if rounds.last() is some(last) { end_of(last, end) <= origin }

    timing = Timing { ..track.routine.timing, tempo }
    round = Round { start: track.round_start(at), origin, timing }
    rounds.push(round)
    origin = round.beat_frame(end + gap)
  }

  rounds
}

// A recording begins with its first round. It lasts to the end of the last count, so that it can be
// looped, or longer if a sound is still ringing then.
pub fn Recording.of(track: Track) -> Recording {
  proved require keeps_order(track.dance, track.routine.timing.swing)
  proved require not track.plan.joins_rounds()
    or can_run_on(track.dance, track.plan.passes * track.section.beats, track.routine.timing.swing)
  require not track.dance.is_empty()
  require every judged in track.dance { judged.strike.count.beat < track.all_passes().end() }

  // It holds every round's whole schedule, and is long enough for every count and every sound.
  spec all_rounds = rounds_of(track)
  claim if succeeds {
    result.hits == hits_of(track, all_rounds)
      and result.frames >= all_rounds[all_rounds.size - 1].beat_frame(track.all_passes().end())
      and every hit in result.hits { hit.frame + sounds.length <= result.frames }
  }

  claim if succeeds {
    result.clicks == clicks_of(track, all_rounds)
      and every click in result.clicks { click.frame + sounds.click_length <= result.frames }
  }

  rounds = rounds_of(track)
  end = track.all_passes().end()
  var frames = fitted(rounds[rounds.size - 1].beat_frame(end))
  var hits = List<Hit>(), clicks = List<Click>()

  // No round's sounds start after its last count, and the next round begins no sooner than that.
  spec swing = track.routine.timing.swing
  spec beats = track.all_passes().beats
  spec first_count = track.dance[0].strike.count
  spec last_count = track.dance[track.dance.size - 1].strike.count
  spec var done = 0
  for at, round in rounds {
    invariant hits == hits_of(track, rounds[..at]) and is_in_order(hits)
    invariant clicks == clicks_of(track, rounds[..at]) and are_in_order(clicks)
    invariant every hit in hits {
      at > 0
        and hit.frame <= strike_frame(track.dance[track.dance.size - 1], rounds[..at], swing, beats)
    }

    invariant every click in clicks { click.frame + sounds.click_length <= done }
    invariant done <= if at < rounds.size { rounds[at].origin } else { frames }

    next_hits = schedule(track.dance, rounds[..at + 1], track.all_passes().beats)
    next_clicks = schedule_clicks(track, round, at)
    proof hits_are_in_order(next_hits, track.dance, rounds[..at + 1], swing, end, beats)
    proof if at > 0 {
      rounds_keep_order(
        rounds[..at + 1],
        first_count.beat,
        swing.offset(first_count),
        last_count.beat,
        swing.offset(last_count),
        end,
        beats,
      )
    }

    proof clicks_end_in_time(
      next_clicks,
      round,
      track.clicked(at).first - round.start,
      end - round.start,
      end_of(round, end) - round.origin,
    )
    spec done = end_of(round, end)
    proof strikes_keep_order(
      track.dance,
      rounds[..at + 1],
      swing,
      end,
      beats,
      0,
      track.dance.size - 1,
    )
    hits.append(next_hits)
    clicks.append(next_clicks)
  }

  if hits.last() is some(last) { frames = fitted(max(frames, last.frame + sounds.length)) }
  Recording { hits, clicks, frames }
}

fn fitted(frames: Int) -> wav.Frames { wav.Frames.of(frames) else fail TooLong {} }

// One channel is mixed a block at a time. A block is as long as a sound, so one that starts in
// this block ends in the next.
type Channel { levels: List<F64> = List.filled(2 * sounds.length, 0.0) }

fn Channel.play(edit self, sound: [F64], at: Int) {
  // The sound is added to whatever is still ringing, and nothing outside it changes.
  claim @levels.size == (old @levels).size
  claim every i, level in old @levels {
    identical(@levels[i], if at <= i < at + sound.size { level + sound[i - at] } else { level })
  }

  edit levels = @levels[at..at + sound.size]
  for i, level in sound { levels[i] += level }
}

fn Channel.next_block(edit self) {
  @levels.remove_range(0, sounds.length)
  @levels.grow_by(sounds.length, 0.0)
}

// Adds whatever parts of the clicks fall in a block, which begins on the frame `from`.
fn add_clicks(edit levels: [F64], clicks: [Click], from: Int) {
  proved require are_in_order(clicks)
  claim every i, level in old levels { identical(levels[i], with_clicks(level, clicks, from + i)) }

  end = from + levels.size
  first = clicks.partition_point(click => click.frame + sounds.click_length <= from)
  last = clicks.partition_point(click => click.frame < end)
  spec before = levels
  prove every i in 0..before.size {
    identical(before[i], with_clicks(before[i], clicks[..first], from + i))
  } by {
    others_add_nothing(before[i], clicks[..first], 0, from + i)
  }

  for at in first..last {
    invariant every i in 0..before.size {
      identical(levels[i], with_clicks(before[i], clicks[..at], from + i))
    }

    add_part(edit levels, sounds.click(clicks[at].is_high), clicks[at].frame - from)
  }
}

// Adds the part of a sound that's within the levels. It may have begun before them.
fn add_part(edit levels: [F64], sound: [F64], at: Int) {
  claim every i, level in old levels {
    identical(levels[i], if at <= i < at + sound.size { level + sound[i - at] } else { level })
  }

  for i in max(at, 0)..min(at + sound.size, levels.size) { levels[i] += sound[i - at] }
}

pub fn Recording.write<E>(self, add: fn([u8]) fails E) {
  // Every frame is encoded once, with the left foot's sounds on the left and the right's on the
  // right, and the clicks on both. Each sound is whole, and starts on its own frame.
  claim if succeeds { wav.encode.calls.size == @frames.ceil_div(sounds.length) }
  claim before wav.encode(left_levels, right_levels) {
    from = wav.encode.calls.size * sounds.length
    left_levels.size == min(sounds.length, @frames - from)
      and holds_side(left_levels, @hits, @clicks, :left, from)
      and holds_side(right_levels, @hits, @clicks, :right, from)
  }

  add(wav.header(@frames))
  var bank = Map<(Move, Int), Sound>(), left = Channel {}, right = Channel {}, next = 0
  for block in 0..@frames by sounds.length {
    invariant block == wav.encode.calls.size * sounds.length
    invariant every key, sound in bank { identical(sound, sounds.of_move(key.0, key.1)) }

    // The hits that have been played all started in earlier blocks.
    invariant next <= @hits.size and every i in 0..next { @hits[i].frame < block }
    invariant left.holds(@hits[..next], :left, block) and right.holds(@hits[..next], :right, block)

    while @hits.get(next) is some(hit) and hit.frame < block + sounds.length {
      invariant every key, sound in bank { identical(sound, sounds.of_move(key.0, key.1)) }

      // None of them starts after this block, so none rings past the next.
      invariant next <= @hits.size and every i in 0..next { @hits[i].frame < block + sounds.length }
      invariant left.holds(@hits[..next], :left, block)
      invariant right.holds(@hits[..next], :right, block)

      variation = next % variations
      sound =
        bank.get_or_insert_by((hit.move, variation), () => sounds.of_move(hit.move, variation))
      edit channel = if hit.foot == :left { left } else { right }
      channel.play(sound, hit.frame - block)
      next += 1
    }

    proof block_is_complete(@hits, next, block)
    size = min(sounds.length, @frames - block)
    add_clicks(edit left.levels[..size], @clicks, block)
    add_clicks(edit right.levels[..size], @clicks, block)
    add(wav.encode(left.levels[..size], right.levels[..size]))
    left.next_block()
    right.next_block()
  }
}

// The rest of this file says what the mix should be, without blocks, and why the hits are in order.

spec fn have_swing(rounds: [Round], swing: Swing) -> Bool {
  every round in rounds { round.timing.swing == swing }
}

// The frame of a moment in the last of some rounds. The beats before a round's start are the last
// ones of the round before, and have its tempo.
spec fn frame_of(rounds: [Round], beat: Int, offset: Offset, beats: Int) -> Int {
  round = rounds.last() else return 0
  if beat < round.start {
    return frame_of(rounds[..rounds.size - 1], beat + beats, offset, beats)
  }

  round.origin + nearest_frame(beat - round.start, offset, round.timing.tempo)
}

// Returns how many frames there are from a count of a nonstop round to the next count that's
// danced, which may be the next round's first.
spec fn count_length(rounds: [Round], at: Int, beat: Int, first: Int, beats: Int) -> Int {
  if not (0 <= at < rounds.size) { return 0 }
  next = if beat + 1 == first + beats and at + 1 < rounds.size {
    frame_of(rounds[..at + 2], first, no_offset, beats)
  } else {
    frame_of(rounds[..at + 1], beat + 1, no_offset, beats)
  }

  next - frame_of(rounds[..at + 1], beat, no_offset, beats)
}

// The harm that a change of tempo could do is to add time or to lose it. But every count of a
// nonstop round lasts one beat at that round's tempo, to within a frame.
pub proof fn no_count_is_added_or_lost(track: Track, at: Int, beat: Int) {
  spec first = track.section.first
  spec beats = track.plan.passes * track.section.beats

  require track.plan.nonstop, first <= beat < first + beats

  claim if rounds_of(track) returns rounds and track.tempos().list.get(at) is some(tempo) {
    -tempo <= count_length(rounds, at, beat, first, beats) * tempo - 60 * 44_100 <= tempo
  }
}

spec fn hits_of(track: Track, rounds: [Round]) -> [Hit] {
  if rounds.is_empty() { return [] }
  hits_of(track, rounds[..rounds.size - 1])
    + schedule(track.dance, rounds, track.all_passes().beats)
}

spec fn clicks_of(track: Track, rounds: [Round]) -> [Click] {
  last = rounds.last() else return []
  clicks_of(track, rounds[..rounds.size - 1]) + schedule_clicks(track, last, rounds.size - 1)
}

spec fn are_in_order(clicks: [Click]) -> Bool {
  every i in 0..clicks.size {
    every j in i..clicks.size { clicks[i].frame <= clicks[j].frame }
  }
}

spec fn is_in_order(hits: [Hit]) -> Bool {
  every i in 0..hits.size {
    every j in i..hits.size { hits[i].frame <= hits[j].frame }
  }
}

// The sum of one foot's sounds that are ringing on a frame.
spec fn level_at(hits: [Hit], foot: Foot, frame: Int) -> F64 {
  last = hits.last() else return 0.0
  earlier = level_at(hits[..hits.size - 1], foot, frame)
  if last.foot != foot or not (last.frame <= frame < last.frame + sounds.length) { return earlier }
  earlier + sounds.of_move(last.move, (hits.size - 1) % variations)[frame - last.frame]
}

spec fn holds_mix(levels: [F64], hits: [Hit], foot: Foot, from: Int) -> Bool {
  every i in 0..levels.size { identical(levels[i], level_at(hits, foot, from + i)) }
}

// A level, plus the clicks that are sounding on its frame.
spec fn with_clicks(level: F64, clicks: [Click], frame: Int) -> F64 {
  last = clicks.last() else return level
  earlier = with_clicks(level, clicks[..clicks.size - 1], frame)
  if not (last.frame <= frame < last.frame + sounds.click_length) { return earlier }
  earlier + sounds.click(last.is_high)[frame - last.frame]
}

proof fn others_add_nothing(level: F64, clicks: [Click], kept: Int, frame: Int) {
  require 0 <= kept <= clicks.size
  require every i in kept..clicks.size {
    not (clicks[i].frame <= frame < clicks[i].frame + sounds.click_length)
  }

  claim identical(with_clicks(level, clicks, frame), with_clicks(level, clicks[..kept], frame))
}

spec fn holds_side(levels: [F64], hits: [Hit], clicks: [Click], foot: Foot, from: Int) -> Bool {
  every i in 0..levels.size {
    identical(levels[i], with_clicks(level_at(hits, foot, from + i), clicks, from + i))
  }
}

spec fn Channel.holds(self, hits: [Hit], foot: Foot, from: Int) -> Bool {
  @levels.size == 2 * sounds.length and holds_mix(@levels, hits, foot, from)
}

// Once the hits that start in a block have been played, no later one can add to it, and none of
// them rings past the next block.
proof fn block_is_complete(hits: [Hit], played: Int, block: Int) {
  spec end = block + sounds.length

  require 0 <= played <= hits.size, every i in 0..played { hits[i].frame < end }
  require is_in_order(hits), played == hits.size or hits[played].frame >= end

  claim every foot: Foot {
    every frame in block..end {
      identical(level_at(hits, foot, frame), level_at(hits[..played], foot, frame))
    }
  }

  claim every foot: Foot {
    every frame in end + sounds.length..end + 2 * sounds.length {
      identical(level_at(hits[..played], foot, frame), 0.0)
    }
  }
}

spec fn keeps_order(dance: [Judged], swing: Swing) -> Bool {
  every at in 1..dance.size {
    swing.keeps_order(dance[at - 1].strike.count, dance[at].strike.count)
  }
}

// The frame where a round's last count ends, which is on the beat `end`.
spec fn end_of(round: Round, end: Int) -> Int {
  round.origin + nearest_frame(end - round.start, no_offset, round.timing.tempo)
}

// Whether each round starts by its first count, and no sooner than the one before it ends.
spec fn are_laid_out(rounds: [Round], end: Int, beats: Int) -> Bool {
  beats >= 0
    and every round in rounds { round.origin >= 0 and round.start + beats <= end }
    and every i in 1..rounds.size { end_of(rounds[i - 1], end) <= rounds[i].origin }
}

proof fn is_over_in_time(rounds: [Round], beat: Int, offset: Offset, end: Int, beats: Int) {
  require are_laid_out(rounds, end, beats), beat < end
  claim if rounds.last() is some(round) {
    frame_of(rounds, beat, offset, beats) <= end_of(round, end)
  }

  if rounds.last() is some(round) and beat < round.start {
    is_over_in_time(rounds[..rounds.size - 1], beat + beats, offset, end, beats)
  }
}

// A change of tempo never swaps two moments.
proof fn moments_keep_order(
  rounds: [Round],
  beat: Int,
  early: Offset,
  later_beat: Int,
  late: Offset,
  end: Int,
  beats: Int,
) {
  require are_laid_out(rounds, end, beats), is_earlier(beat, early, later_beat, late)
  claim frame_of(rounds, beat, early, beats) <= frame_of(rounds, later_beat, late, beats)

  if rounds.last() is some(round) {
    spec before = rounds[..rounds.size - 1]
    if later_beat < round.start {
      moments_keep_order(before, beat + beats, early, later_beat + beats, late, end, beats)
    } else if beat < round.start {
      is_over_in_time(before, beat + beats, early, end, beats)
    } else {
      frames_keep_order(
        beat - round.start,
        early,
        later_beat - round.start,
        late,
        round.timing.tempo,
      )
    }
  }
}

proof fn moments_stay_together(rounds: [Round], beat: Int, one: Offset, other: Offset, beats: Int) {
  require one.part * other.parts == other.part * one.parts
  claim frame_of(rounds, beat, one, beats) == frame_of(rounds, beat, other, beats)

  if rounds.last() is some(round) {
    moments_stay_together(rounds[..rounds.size - 1], beat + beats, one, other, beats)
    timing.one_moment_has_one_frame(beat - round.start, one, other, round.timing.tempo)
  }
}

// A round's first strike isn't heard before the last strike of the round before.
proof fn rounds_keep_order(
  rounds: [Round],
  first_beat: Int,
  first: Offset,
  last_beat: Int,
  last: Offset,
  end: Int,
  beats: Int,
) {
  require are_laid_out(rounds, end, beats), rounds.size > 1, last_beat < end
  require rounds[rounds.size - 1].start <= first_beat
    or is_earlier(last_beat, last, first_beat + beats, first)

  spec before = rounds[..rounds.size - 1]
  claim frame_of(before, last_beat, last, beats) <= frame_of(rounds, first_beat, first, beats)

  if first_beat < rounds[rounds.size - 1].start {
    moments_keep_order(before, last_beat, last, first_beat + beats, first, end, beats)
  } else {
    is_over_in_time(before, last_beat, last, end, beats)
  }
}

spec fn strike_frame(judged: Judged, rounds: [Round], swing: Swing, beats: Int) -> Int {
  frame_of(rounds, judged.strike.count.beat, swing.offset(judged.strike.count), beats)
}

proof fn strikes_keep_order(
  dance: [Judged],
  rounds: [Round],
  swing: Swing,
  end: Int,
  beats: Int,
  i: Int,
  j: Int,
) {
  require are_laid_out(rounds, end, beats), keeps_order(dance, swing), 0 <= i <= j < dance.size
  claim strike_frame(dance[i], rounds, swing, beats) <= strike_frame(dance[j], rounds, swing, beats)

  if i < j {
    strikes_keep_order(dance, rounds, swing, end, beats, i, j - 1)
    spec early = dance[j - 1].strike.count
    spec late = dance[j].strike.count
    if early.is_with(late) and swing.is_heard_with(early, late) {
      moments_stay_together(rounds, early.beat, swing.offset(early), swing.offset(late), beats)
    } else {
      moments_keep_order(
        rounds,
        early.beat,
        swing.offset(early),
        late.beat,
        swing.offset(late),
        end,
        beats,
      )
    }
  }
}

// A round's hits are in order, from its first strike's frame to its last's.
proof fn hits_are_in_order(
  hits: [Hit],
  dance: [Judged],
  rounds: [Round],
  swing: Swing,
  end: Int,
  beats: Int,
) {
  spec heard = dance.filter(judged => is_heard(judged))

  require are_laid_out(rounds, end, beats), keeps_order(dance, swing), hits.size == heard.size
  require every i in 0..heard.size {
    hits[i].frame == strike_frame(heard[i], rounds, swing, beats)
  }

  claim is_in_order(hits)
  claim every hit in hits {
    strike_frame(dance[0], rounds, swing, beats)
      <= hit.frame
      <= strike_frame(dance[dance.size - 1], rounds, swing, beats)
  }

  prove every i in 0..dance.size {
    every j in i..dance.size {
      strike_frame(dance[i], rounds, swing, beats) <= strike_frame(dance[j], rounds, swing, beats)
    }
  } by {
    strikes_keep_order(dance, rounds, swing, end, beats, i, j)
  }
}

// The first click is `first` beats into the round.
proof fn clicks_end_in_time(clicks: [Click], round: Round, first: Int, beats: Int, length: Int) {
  spec tempo = round.timing.tempo

  require is_on_beat(length, beats, tempo), first + clicks.size <= beats
  require every i in 0..clicks.size { is_on_beat(clicks[i].frame - round.origin, first + i, tempo) }

  claim every i in 0..clicks.size {
    clicks[i].frame + sounds.click_length <= round.origin + length
  }

  claim are_in_order(clicks)
}
