// Turns a routine into sound, with each foot on its own channel.
import ./routine { Routine }
import ./sounds { Sound }
import ./strikes { Foot, Move }
import ./timing { Timing, is_nearest }
import ./wav
import ./weight { Judged }

const variations = 3

data Hit { frame: Int, foot: Foot, move: Move }

// The hits are in the order that they're heard.
pub type Recording { hits: List<Hit>, frames: wav.Frames }

pub data TooLong {}

fn is_heard(judged: Judged) -> Bool {
  claim if judged.fault is not none { not result }
  claim if judged.fault is none and judged.strike.move.kind != :hop { result }

  // `hop!` is heard as it lands, and a plain `hop` only leaves the floor.
  claim if judged.fault is none and judged.strike.move.kind == :hop {
    result == (judged.strike.move.transfer == :whole)
  }

  judged.fault is none and not judged.strike.move.is_takeoff()
}

fn schedule(dance: [Judged], timing: Timing, start: Int) -> List<Hit> {
  // There's one hit for each strike that's heard, on its own foot and its nearest frame.
  spec heard = dance.filter(judged => is_heard(judged))
  claim result.size == heard.size
  claim every i in 0..heard.size {
    strike = heard[i].strike
    offset = timing.swing.offset(strike.count)
    result[i].foot == strike.foot
      and result[i].move == strike.move
      and is_nearest(result[i].frame, strike.count.beat - start, offset, timing.tempo)
  }

  dance.filter(judged => is_heard(judged)).map(judged => {
    strike = judged.strike
    Hit { frame: timing.frame(strike.count, start), foot: strike.foot, move: strike.move }
  })
}

// A recording begins on count 1, or on the beat of a pickup. It lasts to the end of the last
// count, so that it can be looped, or longer if a sound is still ringing then.
pub fn Recording.of(routine: Routine, dance: [Judged]) -> Recording {
  start = routine.dance.first_beat()
  hits = schedule(dance, routine.timing, start)
  var frames = routine.timing.beat_frame(routine.dance.beats + 1 - start)
  if hits.last() is some(last) { frames = max(frames, last.frame + sounds.length) }
  Recording { hits, frames: wav.Frames.of(frames) else fail TooLong {} }
}

// One channel is mixed a block at a time. A block is as long as a sound, so one that starts in
// this block ends in the next.
type Channel { levels: List<F64> = List.filled(2 * sounds.length, 0.0) }

fn Channel.play(edit self, sound: [F64], at: Int) {
  // The sound is added to whatever is still ringing, and nothing outside it changes.
  claim @levels.size == (old @levels).size
  claim every i, level in old @levels {
    identical(@levels[i], if at <= i < at + sound.size { level + sound[i - at] } else { level })
  }

  edit levels = @levels[at..at + sound.size]
  for i, level in sound { levels[i] += level }
}

fn Channel.next_block(edit self) {
  @levels.remove_range(0, sounds.length)
  @levels.grow_by(sounds.length, 0.0)
}

pub fn Recording.write<E>(self, add: fn([u8]) fails E) {
  add(wav.header(@frames))
  var bank = Map<(Move, Int), Sound>(), left = Channel {}, right = Channel {}, next = 0
  for block in 0..@frames by sounds.length {
    while @hits.get(next) is some(hit) and hit.frame < block + sounds.length {
      variation = next % variations
      sound =
        bank.get_or_insert_by((hit.move, variation), () => sounds.of_move(hit.move, variation))
      edit channel = if hit.foot == :left { left } else { right }
      channel.play(sound, hit.frame - block)
      next += 1
    }

    size = min(sounds.length, @frames - block)
    add(wav.encode(left.levels[..size], right.levels[..size]))
    left.next_block()
    right.next_block()
  }
}
