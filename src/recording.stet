// Turns a track into sound, with each foot on its own channel, and clicks on both.
import ./nonstop { can_run_on }
import ./practice { Track }
import ./rounds {
  Round, are_laid_out, end_of, frame_in, frame_of, have_swing, moments_keep_order,
  moments_stay_together, rounds_keep_order, rounds_of,
}
import ./routine { is_heard_in_order }
import ./sounds { Sound }
import ./strikes { Foot, Move }
import ./timing { Swing, is_on_beat }
import ./wav
import ./weight { Judged }

const variations = 3

data Hit { frame: Int, foot: Foot, move: Move }
data Click { frame: Int, is_high: Bool }

// The hits and the clicks are each in the order that they're heard.
pub type Recording { hits: List<Hit>, clicks: List<Click> = [], frames: wav.Frames }
  claim are_in_order(@hits.map(hit => hit.frame))
  claim are_in_order(@clicks.map(click => click.frame))

pub data TooLong {}

fn is_heard(judged: Judged) -> Bool {
  claim if judged.fault is not none { not result }
  claim if judged.fault is none and judged.strike.move.kind != :hop { result }

  // `hop!` is heard as it lands, and a plain `hop` only leaves the floor.
  claim if judged.fault is none and judged.strike.move.kind == :hop {
    result == (judged.strike.move.transfer == :whole)
  }

  judged.fault is none and not judged.strike.move.is_takeoff()
}

// Returns the hits of the last of some rounds.
fn schedule(dance: [Judged], rounds: [Round], beats: Size) -> List<Hit> {
  require not rounds.is_empty()
  spec swing = rounds[0].timing.swing

  // There's one hit for each strike that's heard, on its own foot and its nearest frame.
  spec heard = dance.filter(judged => is_heard(judged))
  claim result.size == heard.size
  claim every i in 0..heard.size {
    strike = heard[i].strike
    result[i].foot == strike.foot
      and result[i].move == strike.move
      and if have_swing(rounds, swing) {
        result[i].frame == frame_of(rounds, strike.count.beat, swing.offset(strike.count), beats)
      }
  }

  dance.filter(judged => is_heard(judged)).map(judged => {
    strike = judged.strike
    Hit { frame: frame_in(rounds, strike.count, beats), foot: strike.foot, move: strike.move }
  })
}

fn schedule_clicks(track: Track, round: Round) -> List<Click> {
  // There's one click for each count of the count-in, and of the passes if that was asked for. Each
  // is on its nearest frame.
  claim result.size
    == round.count_in + if track.plan.clicks { track.plan.passes * track.section.beats } else { 0 }
  claim every i in 0..result.size {
    beat = track.section.first - round.count_in + i
    result[i].is_high == track.is_count_one(beat)
      and is_on_beat(result[i].frame - round.origin, beat - round.start, round.timing.tempo)
  }

  claim every click in result { click.frame >= round.origin }

  passes = track.all_passes()
  List.filled_by(round.count_in + if track.plan.clicks { passes.beats } else { 0 }, i => {
    beat = passes.first - round.count_in + i
    Click { frame: round.beat_frame(beat), is_high: track.is_count_one(beat) }
  })
}

// A recording begins with its first round. It lasts to the end of the last count, so that it can be
// looped, or longer if a sound is still ringing then.
pub fn Recording.of(track: Track) -> Recording {
  proved require is_heard_in_order(
    track.dance.map(judged => judged.strike),
    track.routine.timing.swing,
  )
  proved require not track.plan.joins_rounds()
    or can_run_on(track.dance, track.plan.passes * track.section.beats, track.routine.timing.swing)
  require not track.dance.is_empty()
  require every judged in track.dance { judged.strike.count.beat < track.all_passes().end() }

  // It holds every round's whole schedule, and is long enough for every count and every sound.
  spec all_rounds = rounds_of(track)
  claim if succeeds {
    result.hits == hits_of(track, all_rounds)
      and result.frames >= all_rounds[all_rounds.size - 1].beat_frame(track.all_passes().end())
      and every hit in result.hits { hit.frame + sounds.length <= result.frames }
  }

  claim if succeeds {
    result.clicks == clicks_of(track, all_rounds)
      and every click in result.clicks { click.frame + sounds.click_length <= result.frames }
  }

  rounds = rounds_of(track)
  end = track.all_passes().end()
  var frames = fitted(rounds[rounds.size - 1].beat_frame(end))
  var hits = List<Hit>(), clicks = List<Click>()

  // No round's sounds start after its last count, and the next round begins no sooner than that.
  spec swing = track.routine.timing.swing
  spec beats = track.all_passes().beats
  spec first_count = track.dance[0].strike.count
  spec last_count = track.dance[track.dance.size - 1].strike.count
  spec var done = 0
  for at, round in rounds {
    invariant hits == hits_of(track, rounds[..at]) and are_in_order(hits.map(hit => hit.frame))
    invariant clicks == clicks_of(track, rounds[..at])
      and are_in_order(clicks.map(click => click.frame))
    invariant every hit in hits {
      at > 0
        and hit.frame <= strike_frame(track.dance[track.dance.size - 1], rounds[..at], swing, beats)
    }

    invariant every click in clicks { click.frame + sounds.click_length <= done }
    invariant done <= if at < rounds.size { rounds[at].origin } else { frames }

    next_hits = schedule(track.dance, rounds[..at + 1], track.all_passes().beats)
    next_clicks = schedule_clicks(track, round)
    proof hits_are_in_order(next_hits, track.dance, rounds[..at + 1], swing, end, beats)
    proof if at > 0 {
      rounds_keep_order(
        rounds[..at + 1],
        first_count.beat,
        swing.offset(first_count),
        last_count.beat,
        swing.offset(last_count),
        end,
        beats,
      )
    }

    proof clicks_end_in_time(
      next_clicks,
      round,
      track.section.first - round.count_in - round.start,
      end - round.start,
      end_of(round, end) - round.origin,
    )
    spec done = end_of(round, end)
    proof strikes_keep_order(
      track.dance,
      rounds[..at + 1],
      swing,
      end,
      beats,
      0,
      track.dance.size - 1,
    )
    hits.append(next_hits)
    clicks.append(next_clicks)
  }

  if hits.last() is some(last) { frames = fitted(max(frames, last.frame + sounds.length)) }
  Recording { hits, clicks, frames }
}

fn fitted(frames: Int) -> wav.Frames { wav.Frames.of(frames) else fail TooLong {} }

// One channel is mixed a block at a time. A block is as long as a sound, so one that starts in
// this block ends in the next.
type Channel { levels: List<F64> = List.filled(2 * sounds.length, 0.0) }

fn Channel.next_block(edit self) {
  @levels.remove_range(0, sounds.length)
  @levels.grow_by(sounds.length, 0.0)
}

// Adds the part of a sound that's within the levels. It may have begun before them.
fn add_sound(edit levels: [F64], sound: [F64], at: Int) {
  // The sound is added to whatever is still ringing, and nothing outside it changes.
  claim every i, level in old levels {
    identical(levels[i], if at <= i < at + sound.size { level + sound[i - at] } else { level })
  }

  from = max(at, 0)
  to = min(at + sound.size, levels.size)
  if to <= from { return }
  edit overlap = levels[from..to]
  for i, level in sound[from - at..to - at] { overlap[i] += level }
}

// Adds whatever parts of the clicks fall in a block, which begins on the frame `from`.
fn add_clicks(edit levels: [F64], clicks: [Click], from: Int) {
  proved require are_in_order(clicks.map(click => click.frame))
  claim every i, level in old levels { identical(levels[i], with_clicks(level, clicks, from + i)) }

  end = from + levels.size
  first = clicks.partition_point(click => click.frame + sounds.click_length <= from)
  last = clicks.partition_point(click => click.frame < end)
  spec before = levels
  prove every i in 0..before.size {
    identical(before[i], with_clicks(before[i], clicks[..first], from + i))
  } by {
    others_add_nothing(before[i], clicks[..first], 0, from + i)
  }

  for at in first..last {
    invariant every i in 0..before.size {
      identical(levels[i], with_clicks(before[i], clicks[..at], from + i))
    }

    add_sound(edit levels, sounds.click(clicks[at].is_high), clicks[at].frame - from)
  }
}

pub fn Recording.write<E>(self, add: fn([u8]) fails E) {
  // Every frame is encoded once, with the left foot's sounds on the left and the right's on the
  // right, and the clicks on both. Each sound is whole, and starts on its own frame.
  claim if succeeds { wav.encode.calls.size == @frames.ceil_div(sounds.length) }
  claim before wav.encode(left_levels, right_levels) {
    from = wav.encode.calls.size * sounds.length
    left_levels.size == min(sounds.length, @frames - from)
      and holds_side(left_levels, @hits, @clicks, :left, from)
      and holds_side(right_levels, @hits, @clicks, :right, from)
  }

  add(wav.header(@frames))
  var bank = Map<(Move, Int), Sound>(), left = Channel {}, right = Channel {}, next = 0
  for block in 0..@frames by sounds.length {
    invariant block == wav.encode.calls.size * sounds.length
    invariant every key, sound in bank { identical(sound, sounds.of_move(key.0, key.1)) }

    // The hits that have been played all started in earlier blocks.
    invariant next <= @hits.size and every i in 0..next { @hits[i].frame < block }
    invariant left.holds(@hits[..next], :left, block) and right.holds(@hits[..next], :right, block)

    while @hits.get(next) is some(hit) and hit.frame < block + sounds.length {
      invariant every key, sound in bank { identical(sound, sounds.of_move(key.0, key.1)) }

      // None of them starts after this block, so none rings past the next.
      invariant next <= @hits.size and every i in 0..next { @hits[i].frame < block + sounds.length }
      invariant left.holds(@hits[..next], :left, block)
      invariant right.holds(@hits[..next], :right, block)

      variation = next % variations
      sound =
        bank.get_or_insert_by((hit.move, variation), () => sounds.of_move(hit.move, variation))
      edit channel = if hit.foot == :left { left } else { right }
      add_sound(edit channel.levels, sound, hit.frame - block)
      next += 1
    }

    proof block_is_complete(@hits, next, block)
    size = min(sounds.length, @frames - block)
    add_clicks(edit left.levels[..size], @clicks, block)
    add_clicks(edit right.levels[..size], @clicks, block)
    add(wav.encode(left.levels[..size], right.levels[..size]))
    left.next_block()
    right.next_block()
  }
}

// The rest of this file says what the mix should be, without blocks, and why the hits are in order.

spec fn hits_of(track: Track, rounds: [Round]) -> [Hit] {
  if rounds.is_empty() { return [] }
  hits_of(track, rounds[..rounds.size - 1])
    + schedule(track.dance, rounds, track.all_passes().beats)
}

spec fn clicks_of(track: Track, rounds: [Round]) -> [Click] {
  last = rounds.last() else return []
  clicks_of(track, rounds[..rounds.size - 1]) + schedule_clicks(track, last)
}

// Whether the frames of some hits, or of some clicks, never go back.
spec fn are_in_order(frames: [Int]) -> Bool {
  every i in 0..frames.size {
    every j in i..frames.size { frames[i] <= frames[j] }
  }
}

// The sum of one foot's sounds that are ringing on a frame.
spec fn level_at(hits: [Hit], foot: Foot, frame: Int) -> F64 {
  last = hits.last() else return 0.0
  earlier = level_at(hits[..hits.size - 1], foot, frame)
  if last.foot != foot or not (last.frame <= frame < last.frame + sounds.length) { return earlier }
  earlier + sounds.of_move(last.move, (hits.size - 1) % variations)[frame - last.frame]
}

spec fn holds_mix(levels: [F64], hits: [Hit], foot: Foot, from: Int) -> Bool {
  every i in 0..levels.size { identical(levels[i], level_at(hits, foot, from + i)) }
}

// A level, plus the clicks that are sounding on its frame.
spec fn with_clicks(level: F64, clicks: [Click], frame: Int) -> F64 {
  last = clicks.last() else return level
  earlier = with_clicks(level, clicks[..clicks.size - 1], frame)
  if not (last.frame <= frame < last.frame + sounds.click_length) { return earlier }
  earlier + sounds.click(last.is_high)[frame - last.frame]
}

proof fn others_add_nothing(level: F64, clicks: [Click], kept: Int, frame: Int) {
  require 0 <= kept <= clicks.size
  require every i in kept..clicks.size {
    not (clicks[i].frame <= frame < clicks[i].frame + sounds.click_length)
  }

  claim identical(with_clicks(level, clicks, frame), with_clicks(level, clicks[..kept], frame))
}

spec fn holds_side(levels: [F64], hits: [Hit], clicks: [Click], foot: Foot, from: Int) -> Bool {
  every i in 0..levels.size {
    identical(levels[i], with_clicks(level_at(hits, foot, from + i), clicks, from + i))
  }
}

spec fn Channel.holds(self, hits: [Hit], foot: Foot, from: Int) -> Bool {
  @levels.size == 2 * sounds.length and holds_mix(@levels, hits, foot, from)
}

// Once the hits that start in a block have been played, no later one can add to it, and none of
// them rings past the next block.
proof fn block_is_complete(hits: [Hit], played: Int, block: Int) {
  spec end = block + sounds.length

  require 0 <= played <= hits.size, every i in 0..played { hits[i].frame < end }
  require are_in_order(hits.map(hit => hit.frame)), played == hits.size or hits[played].frame >= end

  claim every foot: Foot {
    every frame in block..end {
      identical(level_at(hits, foot, frame), level_at(hits[..played], foot, frame))
    }
  }

  claim every foot: Foot {
    every frame in end + sounds.length..end + 2 * sounds.length {
      identical(level_at(hits[..played], foot, frame), 0.0)
    }
  }
}

spec fn strike_frame(judged: Judged, rounds: [Round], swing: Swing, beats: Int) -> Int {
  frame_of(rounds, judged.strike.count.beat, swing.offset(judged.strike.count), beats)
}

proof fn strikes_keep_order(
  dance: [Judged],
  rounds: [Round],
  swing: Swing,
  end: Int,
  beats: Int,
  i: Int,
  j: Int,
) {
  require are_laid_out(rounds, end, beats),
    is_heard_in_order(dance.map(judged => judged.strike), swing),
    0 <= i <= j < dance.size
  claim strike_frame(dance[i], rounds, swing, beats) <= strike_frame(dance[j], rounds, swing, beats)

  if i < j {
    strikes_keep_order(dance, rounds, swing, end, beats, i, j - 1)
    spec early = dance[j - 1].strike.count
    spec late = dance[j].strike.count
    if early.is_with(late) and swing.is_heard_with(early, late) {
      moments_stay_together(rounds, early.beat, swing.offset(early), swing.offset(late), beats)
    } else {
      moments_keep_order(
        rounds,
        early.beat,
        swing.offset(early),
        late.beat,
        swing.offset(late),
        end,
        beats,
      )
    }
  }
}

// A round's hits are in order, from its first strike's frame to its last's.
proof fn hits_are_in_order(
  hits: [Hit],
  dance: [Judged],
  rounds: [Round],
  swing: Swing,
  end: Int,
  beats: Int,
) {
  spec heard = dance.filter(judged => is_heard(judged))

  require are_laid_out(rounds, end, beats),
    is_heard_in_order(dance.map(judged => judged.strike), swing),
    hits.size == heard.size
  require every i in 0..heard.size {
    hits[i].frame == strike_frame(heard[i], rounds, swing, beats)
  }

  claim are_in_order(hits.map(hit => hit.frame))
  claim every hit in hits {
    strike_frame(dance[0], rounds, swing, beats)
      <= hit.frame
      <= strike_frame(dance[dance.size - 1], rounds, swing, beats)
  }

  prove every i in 0..dance.size {
    every j in i..dance.size {
      strike_frame(dance[i], rounds, swing, beats) <= strike_frame(dance[j], rounds, swing, beats)
    }
  } by {
    strikes_keep_order(dance, rounds, swing, end, beats, i, j)
  }
}

// The first click is `first` beats into the round.
proof fn clicks_end_in_time(clicks: [Click], round: Round, first: Int, beats: Int, length: Int) {
  spec tempo = round.timing.tempo

  require is_on_beat(length, beats, tempo), first + clicks.size <= beats
  require every i in 0..clicks.size { is_on_beat(clicks[i].frame - round.origin, first + i, tempo) }

  claim every i in 0..clicks.size {
    clicks[i].frame + sounds.click_length <= round.origin + length
  }

  claim are_in_order(clicks.map(click => click.frame))
}
