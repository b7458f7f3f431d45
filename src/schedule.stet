// Lists what's heard in a track's rounds: a hit for each strike that sounds, and the clicks.
import ./practice { Track }
import ./rounds {
  Round, are_laid_out, end_of, frame_in, frame_of, have_swing, moments_keep_order,
  moments_stay_together, rounds_keep_order,
}
import ./routine { is_heard_in_order }
import ./sections { Section, number_of }
import ./sounds
import ./strikes { Foot, Move }
import ./timing { Swing, is_earlier, is_on_beat }
import ./weight { Judged }

pub data Hit { frame: Int, foot: Foot, move: Move }
pub data Click { frame: Int, is_high: Bool }

pub fn is_heard(judged: Judged) -> Bool {
  claim if judged.fault is not none { not result }
  claim if judged.fault is none and judged.strike.move.kind != :hop { result }

  // `hop!` is heard as it lands, and a plain `hop` only leaves the floor.
  claim if judged.fault is none and judged.strike.move.kind == :hop {
    result == (judged.strike.move.transfer == :whole)
  }

  judged.fault is none and not judged.strike.move.is_takeoff()
}

// Returns the hits of the last of some rounds.
fn round_hits(dance: [Judged], rounds: [Round], beats: Size) -> List<Hit> {
  require not rounds.is_empty()
  spec swing = rounds[0].timing.swing

  // There's one hit for each strike that's heard, on its own foot and its nearest frame.
  spec heard = dance.filter(judged => is_heard(judged))
  claim result.size == heard.size
  claim every i in 0..heard.size {
    strike = heard[i].strike
    result[i].foot == strike.foot
      and result[i].move == strike.move
      and if have_swing(rounds, swing) {
        result[i].frame == frame_of(rounds, strike.count.beat, swing.offset(strike.count), beats)
      }
  }

  dance.filter(judged => is_heard(judged)).map(judged => {
    strike = judged.strike
    Hit { frame: frame_in(rounds, strike.count, beats), foot: strike.foot, move: strike.move }
  })
}

pub fn all_hits(track: Track, rounds: [Round]) -> List<Hit> {
  proved require strikes_fit(track, rounds)
  claim result == hits_of(track, rounds) and are_in_order(result.map(hit => hit.frame))

  var hits = List<Hit>()
  for at in 0..rounds.size {
    // The hits so far end by their round's last strike, so the next round's can follow them.
    invariant hits == hits_of(track, rounds[..at])
      and lead_up_to_last_strike(hits, track, rounds[..at])

    next = round_hits(track.dance, rounds[..at + 1], track.all_passes().beats)
    proof next_hits_follow(hits, next, track, rounds[..at + 1])
    hits.append(next)
  }

  hits
}

// Whether a beat of the count-in or of a pass is a bar's count 1, as the routine counts it.
fn is_count_one(track: Track, beat: Int) -> Bool {
  Section { first, beats, .. } = track.section
  own = if beat < first { beat } else { first + (beat - first) % beats }
  number_of(own, track.routine.bar_size) == 1
}

fn round_clicks(track: Track, round: Round) -> List<Click> {
  // There's one click for each count of the count-in, and of the passes if that was asked for. Each
  // is on its nearest frame.
  claim result.size
    == round.count_in + if track.plan.clicks { track.plan.passes * track.section.beats } else { 0 }
  claim every i in 0..result.size {
    beat = track.section.first - round.count_in + i
    result[i].is_high == is_count_one(track, beat)
      and is_on_beat(result[i].frame - round.origin, beat - round.start, round.timing.tempo)
  }

  claim every click in result { click.frame >= round.origin }

  passes = track.all_passes()
  List.filled_by(round.count_in + if track.plan.clicks { passes.beats } else { 0 }, i => {
    beat = passes.first - round.count_in + i
    Click { frame: round.beat_frame(beat), is_high: is_count_one(track, beat) }
  })
}

pub fn all_clicks(track: Track, rounds: [Round]) -> List<Click> {
  spec end = track.all_passes().end()
  proved require are_laid_out(rounds, end, track.all_passes().beats)
  claim result == clicks_of(track, rounds) and lead_up_to_last_count(result, rounds, end)

  var clicks = List<Click>()
  for at, round in rounds {
    invariant clicks == clicks_of(track, rounds[..at])
      and lead_up_to_last_count(clicks, rounds[..at], end)

    clicks.append(round_clicks(track, round))
  }

  clicks
}

// The rest of this file says what's scheduled, and why it's in order.

pub spec fn hits_of(track: Track, rounds: [Round]) -> [Hit] {
  if rounds.is_empty() { return [] }
  hits_of(track, rounds[..rounds.size - 1])
    + round_hits(track.dance, rounds, track.all_passes().beats)
}

pub spec fn clicks_of(track: Track, rounds: [Round]) -> [Click] {
  last = rounds.last() else return []
  clicks_of(track, rounds[..rounds.size - 1]) + round_clicks(track, last)
}

// Whether the frames of some hits, or of some clicks, never go back.
pub spec fn are_in_order(frames: [Int]) -> Bool {
  every i in 0..frames.size {
    every j in i..frames.size { frames[i] <= frames[j] }
  }
}

// Whether the strikes are in order in each round, are over by its end, and come after those of the
// round before.
pub spec fn strikes_fit(track: Track, rounds: [Round]) -> Bool {
  swing = track.routine.timing.swing
  beats = track.plan.passes * track.section.beats
  end = track.section.first + beats
  first = track.dance.first()?.strike.count else return false
  last = track.dance[track.dance.size - 1].strike.count
  are_laid_out(rounds, end, beats)
    and have_swing(rounds, swing)
    and is_heard_in_order(track.dance.map(judged => judged.strike), swing)
    and last.beat < end
    and every i in 1..rounds.size {
      rounds[i].start <= first.beat
        or is_earlier(last.beat, swing.offset(last), first.beat + beats, swing.offset(first))
    }
}

spec fn strike_frame(judged: Judged, rounds: [Round], swing: Swing, beats: Int) -> Int {
  frame_of(rounds, judged.strike.count.beat, swing.offset(judged.strike.count), beats)
}

proof fn strikes_keep_order(
  dance: [Judged],
  rounds: [Round],
  swing: Swing,
  end: Int,
  beats: Int,
  i: Int,
  j: Int,
) {
  require are_laid_out(rounds, end, beats),
    is_heard_in_order(dance.map(judged => judged.strike), swing),
    0 <= i <= j < dance.size
  claim strike_frame(dance[i], rounds, swing, beats) <= strike_frame(dance[j], rounds, swing, beats)

  if i < j {
    strikes_keep_order(dance, rounds, swing, end, beats, i, j - 1)
    spec early = dance[j - 1].strike.count
    spec late = dance[j].strike.count
    if early.is_with(late) and swing.is_heard_with(early, late) {
      moments_stay_together(rounds, early.beat, swing.offset(early), swing.offset(late), beats)
    } else {
      moments_keep_order(
        rounds,
        early.beat,
        swing.offset(early),
        late.beat,
        swing.offset(late),
        end,
        beats,
      )
    }
  }
}

// A round's hits are in order, from its first strike's frame to its last's.
proof fn hits_are_in_order(
  hits: [Hit],
  dance: [Judged],
  rounds: [Round],
  swing: Swing,
  end: Int,
  beats: Int,
) {
  spec heard = dance.filter(judged => is_heard(judged))

  require are_laid_out(rounds, end, beats),
    is_heard_in_order(dance.map(judged => judged.strike), swing),
    hits.size == heard.size
  require every i in 0..heard.size {
    hits[i].frame == strike_frame(heard[i], rounds, swing, beats)
  }

  claim are_in_order(hits.map(hit => hit.frame))
  claim every hit in hits {
    strike_frame(dance[0], rounds, swing, beats)
      <= hit.frame
      <= strike_frame(dance[dance.size - 1], rounds, swing, beats)
  }

  prove every i in 0..dance.size {
    every j in i..dance.size {
      strike_frame(dance[i], rounds, swing, beats) <= strike_frame(dance[j], rounds, swing, beats)
    }
  } by {
    strikes_keep_order(dance, rounds, swing, end, beats, i, j)
  }
}

// Whether some hits are in order, with none after the last strike of the last of some rounds.
spec fn lead_up_to_last_strike(hits: [Hit], track: Track, rounds: [Round]) -> Bool {
  last = track.dance.last() else return false
  beats = track.plan.passes * track.section.beats
  are_in_order(hits.map(hit => hit.frame)) and every hit in hits {
    not rounds.is_empty()
      and hit.frame <= strike_frame(last, rounds, track.routine.timing.swing, beats)
  }
}

// The hits of the last of some rounds can follow those of all the others.
proof fn next_hits_follow(hits: [Hit], next: [Hit], track: Track, rounds: [Round]) {
  spec swing = track.routine.timing.swing
  spec beats = track.plan.passes * track.section.beats
  spec end = track.section.first + beats
  spec heard = track.dance.filter(judged => is_heard(judged))

  require not rounds.is_empty(), strikes_fit(track, rounds)
  require lead_up_to_last_strike(hits, track, rounds[..rounds.size - 1])
  require next.size == heard.size,
    every i in 0..heard.size {
      next[i].frame == strike_frame(heard[i], rounds, swing, beats)
    }

  claim lead_up_to_last_strike(hits + next, track, rounds)

  spec first = track.dance[0].strike.count
  spec last = track.dance[track.dance.size - 1].strike.count
  hits_are_in_order(next, track.dance, rounds, swing, end, beats)
  strikes_keep_order(track.dance, rounds, swing, end, beats, 0, track.dance.size - 1)
  if rounds.size > 1 {
    rounds_keep_order(
      rounds,
      first.beat,
      swing.offset(first),
      last.beat,
      swing.offset(last),
      end,
      beats,
    )
  }
}

// Whether some clicks are in order, and are over by the end of the last of some rounds.
pub spec fn lead_up_to_last_count(clicks: [Click], rounds: [Round], end: Int) -> Bool {
  are_in_order(clicks.map(click => click.frame)) and every click in clicks {
    rounds.last() is some(round) and click.frame + sounds.click_length <= end_of(round, end)
  }
}
