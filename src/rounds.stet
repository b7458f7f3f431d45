// Lays a track's rounds end to end, each at its own tempo, and finds the frame of a count in them.
import ./counts { Count }
import ./loops { later }
import ./practice { Track }
import ./timing {
  Offset, Swing, Timing, frames_keep_order, is_earlier, is_on_beat, nearest_frame, no_offset,
}

// One time through the track, at one tempo. It's timed from its beat `start`, which is on the frame
// `origin`. Its passes come after a count-in of `count_in` counts, which may be 0.
pub data Round { start: Int, origin: Int, timing: Timing, count_in: Int }

pub fn Round.beat_frame(self, beat: Int) -> Int { @origin + @timing.beat_frame(beat - @start) }

// Returns the beat that a round begins on from a standstill: the earliest of its first click, its
// pickup's beat and its first count.
fn opening_beat(track: Track) -> Int {
  min(track.first_beat(), track.section.first - (track.plan.count_in else 0))
}

// Each round is followed by an empty bar at its own tempo, unless it runs into the next.
pub fn rounds_of(track: Track) -> List<Round> {
  spec tempos = track.tempos().list
  claim result.size == tempos.size and result[0].origin == 0
  claim every i in 0..tempos.size {
    result[i].timing == Timing { tempo: tempos[i], swing: track.routine.timing.swing }
      and result[i].start
        == if track.plan.nonstop and i > 0 { track.section.first } else { opening_beat(track) }
      and result[i].count_in
        == if track.plan.nonstop and i > 0 { 0 } else { track.plan.count_in else 0 }
  }

  claim every i in 1..tempos.size {
    is_on_beat(
      result[i].origin - result[i - 1].origin,
      track.section.first
        + track.plan.passes * track.section.beats
        + (if track.plan.nonstop { 0 } else { track.routine.bar_size })
        - result[i - 1].start,
      tempos[i - 1],
    )
  }

  claim are_laid_out(result, track.all_passes().end(), track.all_passes().beats)

  end = track.all_passes().end()
  opening = opening_beat(track)
  is_joined = track.plan.joins_rounds()
  gap = if is_joined { 0 } else { track.routine.bar_size }
  var rounds = List<Round>(), origin = 0
  for at, tempo in track.tempos().list {
    invariant if rounds.last() is some(last) { end_of(last, end) <= origin }

    // A round that's run into has no count-in, and leaves its pickup to the one before.
    is_run_into = is_joined and at > 0
    count_in = if is_run_into { 0 } else { track.plan.count_in else 0 }
    start = if is_run_into { track.section.first } else { opening }
    round = Round { start, origin, timing: Timing { ..track.routine.timing, tempo }, count_in }
    rounds.push(round)
    origin = round.beat_frame(end + gap)
  }

  rounds
}

// Returns the frame of a count in the last of some rounds, whose passes take `beats` each time. A
// pickup that's before its round's start falls in the round before, and is timed as part of that.
pub fn frame_in(rounds: [Round], count: Count, beats: Size) -> Int {
  require not rounds.is_empty()
  spec swing = rounds[0].timing.swing
  claim if have_swing(rounds, swing) {
    result == frame_of(rounds, count.beat, swing.offset(count), beats)
  }

  round = rounds[rounds.size - 1]
  if count.beat < round.start {
    return frame_in(rounds[..rounds.size - 1], later(count, beats), beats)
  }

  round.origin + round.timing.frame(count, round.start)
}

// The rest of this file says which frame a moment has, and why moments keep their order.

pub spec fn have_swing(rounds: [Round], swing: Swing) -> Bool {
  every round in rounds { round.timing.swing == swing }
}

// The frame of a moment in the last of some rounds. The beats before a round's start are the last
// ones of the round before, and have its tempo.
pub spec fn frame_of(rounds: [Round], beat: Int, offset: Offset, beats: Int) -> Int {
  round = rounds.last() else return 0
  if beat < round.start {
    return frame_of(rounds[..rounds.size - 1], beat + beats, offset, beats)
  }

  round.origin + nearest_frame(beat - round.start, offset, round.timing.tempo)
}

// Returns how many frames there are from a count of a nonstop round to the next count that's
// danced, which may be the next round's first.
spec fn count_length(rounds: [Round], at: Int, beat: Int, first: Int, beats: Int) -> Int {
  if not (0 <= at < rounds.size) { return 0 }
  next = if beat + 1 == first + beats and at + 1 < rounds.size {
    frame_of(rounds[..at + 2], first, no_offset, beats)
  } else {
    frame_of(rounds[..at + 1], beat + 1, no_offset, beats)
  }

  next - frame_of(rounds[..at + 1], beat, no_offset, beats)
}

// The harm that a change of tempo could do is to add time or to lose it. But every count of a
// nonstop round lasts one beat at that round's tempo, to within a frame.
pub proof fn no_count_is_added_or_lost(track: Track, at: Int, beat: Int) {
  spec first = track.section.first
  spec beats = track.plan.passes * track.section.beats

  require track.plan.nonstop, first <= beat < first + beats

  claim if rounds_of(track) returns rounds and track.tempos().list.get(at) is some(tempo) {
    -tempo <= count_length(rounds, at, beat, first, beats) * tempo - 60 * 44_100 <= tempo
  }
}

// The frame where a round's last count ends, which is on the beat `end`.
pub spec fn end_of(round: Round, end: Int) -> Int {
  round.origin + nearest_frame(end - round.start, no_offset, round.timing.tempo)
}

// Whether each round starts by its first count, and no sooner than the one before it ends.
pub spec fn are_laid_out(rounds: [Round], end: Int, beats: Int) -> Bool {
  beats >= 0
    and every round in rounds { round.origin >= 0 and round.start + beats <= end }
    and every i in 1..rounds.size { end_of(rounds[i - 1], end) <= rounds[i].origin }
}

proof fn is_over_in_time(rounds: [Round], beat: Int, offset: Offset, end: Int, beats: Int) {
  require are_laid_out(rounds, end, beats), beat < end
  claim if rounds.last() is some(round) {
    frame_of(rounds, beat, offset, beats) <= end_of(round, end)
  }

  if rounds.last() is some(round) and beat < round.start {
    is_over_in_time(rounds[..rounds.size - 1], beat + beats, offset, end, beats)
  }
}

// A change of tempo never swaps two moments.
pub proof fn moments_keep_order(
  rounds: [Round],
  beat: Int,
  early: Offset,
  later_beat: Int,
  late: Offset,
  end: Int,
  beats: Int,
) {
  require are_laid_out(rounds, end, beats), is_earlier(beat, early, later_beat, late)
  claim frame_of(rounds, beat, early, beats) <= frame_of(rounds, later_beat, late, beats)

  if rounds.last() is some(round) {
    spec before = rounds[..rounds.size - 1]
    if later_beat < round.start {
      moments_keep_order(before, beat + beats, early, later_beat + beats, late, end, beats)
    } else if beat < round.start {
      is_over_in_time(before, beat + beats, early, end, beats)
    } else {
      frames_keep_order(
        beat - round.start,
        early,
        later_beat - round.start,
        late,
        round.timing.tempo,
      )
    }
  }
}

pub proof fn moments_stay_together(
  rounds: [Round],
  beat: Int,
  one: Offset,
  other: Offset,
  beats: Int,
) {
  require one.part * other.parts == other.part * one.parts
  claim frame_of(rounds, beat, one, beats) == frame_of(rounds, beat, other, beats)

  if rounds.last() is some(round) {
    moments_stay_together(rounds[..rounds.size - 1], beat + beats, one, other, beats)
    timing.one_moment_has_one_frame(beat - round.start, one, other, round.timing.tempo)
  }
}

// A round's first strike isn't heard before the last strike of the round before.
pub proof fn rounds_keep_order(
  rounds: [Round],
  first_beat: Int,
  first: Offset,
  last_beat: Int,
  last: Offset,
  end: Int,
  beats: Int,
) {
  require are_laid_out(rounds, end, beats), rounds.size > 1, last_beat < end
  require rounds[rounds.size - 1].start <= first_beat
    or is_earlier(last_beat, last, first_beat + beats, first)

  spec before = rounds[..rounds.size - 1]
  claim frame_of(before, last_beat, last, beats) <= frame_of(rounds, first_beat, first, beats)

  if first_beat < rounds[rounds.size - 1].start {
    moments_keep_order(before, last_beat, last, first_beat + beats, first, end, beats)
  } else {
    is_over_in_time(before, last_beat, last, end, beats)
  }
}
