// Mixes a track's hits and clicks into sound, with each foot on its own channel, and clicks on
// both.
import ./nonstop { can_run_on }
import ./practice { Track }
import ./rounds { rounds_of }
import ./routine { is_heard_in_order }
import ./schedule { Click, Hit, all_clicks, all_hits, are_in_order, clicks_of, hits_of }
import ./sounds { Sound }
import ./strikes { Foot, Move }
import ./wav

const variations = 3

// The hits and the clicks are each in the order that they're heard.
pub type Recording { hits: List<Hit>, clicks: List<Click> = [], frames: wav.Frames }
  claim are_in_order(@hits.map(hit => hit.frame))
  claim are_in_order(@clicks.map(click => click.frame))

pub data TooLong {}

// A recording begins with its first round. It lasts to the end of the last count, so that it can be
// looped, or longer if a sound is still ringing then.
pub fn Recording.of(track: Track) -> Recording {
  proved require is_heard_in_order(
    track.dance.map(judged => judged.strike),
    track.routine.timing.swing,
  )
  proved require not track.plan.joins_rounds()
    or can_run_on(track.dance, track.plan.passes * track.section.beats, track.routine.timing.swing)
  require not track.dance.is_empty()
  require every judged in track.dance { judged.strike.count.beat < track.all_passes().end() }

  // It holds every round's whole schedule, and is long enough for every count and every sound.
  spec all_rounds = rounds_of(track)
  claim if succeeds {
    result.hits == hits_of(track, all_rounds)
      and result.frames >= all_rounds[all_rounds.size - 1].beat_frame(track.all_passes().end())
      and every hit in result.hits { hit.frame + sounds.length <= result.frames }
  }

  claim if succeeds {
    result.clicks == clicks_of(track, all_rounds)
      and every click in result.clicks { click.frame + sounds.click_length <= result.frames }
  }

  // A track that's too long is refused before any of it is scheduled.
  rounds = rounds_of(track)
  var frames = fitted(rounds[rounds.size - 1].beat_frame(track.all_passes().end()))
  hits = all_hits(track, rounds)
  clicks = all_clicks(track, rounds)
  if hits.last() is some(last) { frames = fitted(max(frames, last.frame + sounds.length)) }
  Recording { hits, clicks, frames }
}

fn fitted(frames: Int) -> wav.Frames { wav.Frames.of(frames) else fail TooLong {} }

// One channel is mixed a block at a time. A block is as long as a sound, so one that starts in
// this block ends in the next.
type Channel { levels: List<F64> = List.filled(2 * sounds.length, 0.0) }

fn Channel.next_block(edit self) {
  @levels.remove_range(0, sounds.length)
  @levels.grow_by(sounds.length, 0.0)
}

// Adds the part of a sound that's within the levels. It may have begun before them.
fn add_sound(edit levels: [F64], sound: [F64], at: Int) {
  // The sound is added to whatever is still ringing, and nothing outside it changes.
  claim every i, level in old levels {
    identical(levels[i], if at <= i < at + sound.size { level + sound[i - at] } else { level })
  }

  from = max(at, 0)
  to = min(at + sound.size, levels.size)
  if to <= from { return }
  edit overlap = levels[from..to]
  for i, level in sound[from - at..to - at] { overlap[i] += level }
}

// Adds whatever parts of the clicks fall in a block, which begins on the frame `from`.
fn add_clicks(edit levels: [F64], clicks: [Click], from: Int) {
  proved require are_in_order(clicks.map(click => click.frame))
  claim every i, level in old levels { identical(levels[i], with_clicks(level, clicks, from + i)) }

  end = from + levels.size
  first = clicks.partition_point(click => click.frame + sounds.click_length <= from)
  last = clicks.partition_point(click => click.frame < end)
  spec before = levels
  prove every i in 0..before.size {
    identical(before[i], with_clicks(before[i], clicks[..first], from + i))
  } by {
    others_add_nothing(before[i], clicks[..first], 0, from + i)
  }

  for at in first..last {
    invariant every i in 0..before.size {
      identical(levels[i], with_clicks(before[i], clicks[..at], from + i))
    }

    add_sound(edit levels, sounds.click(clicks[at].is_high), clicks[at].frame - from)
  }
}

pub fn Recording.write<E>(self, add: fn([u8]) fails E) {
  // Every frame is encoded once, with the left foot's sounds on the left and the right's on the
  // right, and the clicks on both. Each sound is whole, and starts on its own frame.
  claim if succeeds { wav.encode.calls.size == @frames.ceil_div(sounds.length) }
  claim before wav.encode(left_levels, right_levels) {
    from = wav.encode.calls.size * sounds.length
    left_levels.size == min(sounds.length, @frames - from)
      and holds_side(left_levels, @hits, @clicks, :left, from)
      and holds_side(right_levels, @hits, @clicks, :right, from)
  }

  add(wav.header(@frames))
  var bank = Map<(Move, Int), Sound>(), left = Channel {}, right = Channel {}, next = 0
  for block in 0..@frames by sounds.length {
    invariant block == wav.encode.calls.size * sounds.length
    invariant every key, sound in bank { identical(sound, sounds.of_move(key.0, key.1)) }

    // The hits that have been played all started in earlier blocks.
    invariant next <= @hits.size and every i in 0..next { @hits[i].frame < block }
    invariant left.holds(@hits[..next], :left, block) and right.holds(@hits[..next], :right, block)

    while @hits.get(next) is some(hit) and hit.frame < block + sounds.length {
      invariant every key, sound in bank { identical(sound, sounds.of_move(key.0, key.1)) }

      // None of them starts after this block, so none rings past the next.
      invariant next <= @hits.size and every i in 0..next { @hits[i].frame < block + sounds.length }
      invariant left.holds(@hits[..next], :left, block)
      invariant right.holds(@hits[..next], :right, block)

      variation = next % variations
      sound =
        bank.get_or_insert_by((hit.move, variation), () => sounds.of_move(hit.move, variation))
      edit channel = if hit.foot == :left { left } else { right }
      add_sound(edit channel.levels, sound, hit.frame - block)
      next += 1
    }

    proof block_is_complete(@hits, next, block)
    size = min(sounds.length, @frames - block)
    add_clicks(edit left.levels[..size], @clicks, block)
    add_clicks(edit right.levels[..size], @clicks, block)
    add(wav.encode(left.levels[..size], right.levels[..size]))
    left.next_block()
    right.next_block()
  }
}

// The rest of this file says what the mix should be, without blocks.

// The sum of one foot's sounds that are ringing on a frame.
spec fn level_at(hits: [Hit], foot: Foot, frame: Int) -> F64 {
  last = hits.last() else return 0.0
  earlier = level_at(hits[..hits.size - 1], foot, frame)
  if last.foot != foot or not (last.frame <= frame < last.frame + sounds.length) { return earlier }
  earlier + sounds.of_move(last.move, (hits.size - 1) % variations)[frame - last.frame]
}

spec fn holds_mix(levels: [F64], hits: [Hit], foot: Foot, from: Int) -> Bool {
  every i in 0..levels.size { identical(levels[i], level_at(hits, foot, from + i)) }
}

// A level, plus the clicks that are sounding on its frame.
spec fn with_clicks(level: F64, clicks: [Click], frame: Int) -> F64 {
  last = clicks.last() else return level
  earlier = with_clicks(level, clicks[..clicks.size - 1], frame)
  if not (last.frame <= frame < last.frame + sounds.click_length) { return earlier }
  earlier + sounds.click(last.is_high)[frame - last.frame]
}

proof fn others_add_nothing(level: F64, clicks: [Click], kept: Int, frame: Int) {
  require 0 <= kept <= clicks.size
  require every i in kept..clicks.size {
    not (clicks[i].frame <= frame < clicks[i].frame + sounds.click_length)
  }

  claim identical(with_clicks(level, clicks, frame), with_clicks(level, clicks[..kept], frame))
}

spec fn holds_side(levels: [F64], hits: [Hit], clicks: [Click], foot: Foot, from: Int) -> Bool {
  every i in 0..levels.size {
    identical(levels[i], with_clicks(level_at(hits, foot, from + i), clicks, from + i))
  }
}

spec fn Channel.holds(self, hits: [Hit], foot: Foot, from: Int) -> Bool {
  @levels.size == 2 * sounds.length and holds_mix(@levels, hits, foot, from)
}

// Once the hits that start in a block have been played, no later one can add to it, and none of
// them rings past the next block.
proof fn block_is_complete(hits: [Hit], played: Int, block: Int) {
  spec end = block + sounds.length

  require 0 <= played <= hits.size, every i in 0..played { hits[i].frame < end }
  require are_in_order(hits.map(hit => hit.frame)), played == hits.size or hits[played].frame >= end

  claim every foot: Foot {
    every frame in block..end {
      identical(level_at(hits, foot, frame), level_at(hits[..played], foot, frame))
    }
  }

  claim every foot: Foot {
    every frame in end + sounds.length..end + 2 * sounds.length {
      identical(level_at(hits[..played], foot, frame), 0.0)
    }
  }
}
