// Loops a section, and judges its passes as part of the whole routine.
import ./counts { Count, max_counts }
import ./plans { Passes, Plan, Refusal }
import ./routine { Routine, is_heard_in_order }
import ./sections { Section }
import ./steps { max_strikes }
import ./strikes { Strike }
import ./timing { Swing, is_earlier }
import ./weight { Judged }

pub fn later(count: Count, beats: Size) -> Count {
  count.later_by(beats) else panic("a round's counts are limited")
}

// Checks that what runs from `first` to `last` can begin again `beats` later.
pub fn check_join(first: Count, last: Count, beats: Size, swing: Swing, option: Str, what: Str) {
  claim succeeds
    == (can_repeat(first, last, beats, Swing {}) and can_repeat(first, last, beats, swing))

  next = later(first, beats)
  if not last.is_before(next) {
    fail Refusal {
      message: "{option} would start the next {what} on {next.spelling()}, but there's already a strike on {last.spelling()}",
    }
  }

  if not swing.is_heard_before(last, next) {
    fail Refusal {
      message: "{option} would start the next {what} on '{next.syllable()}', which with this swing no longer comes after '{last.syllable()}'",
    }
  }
}

fn check_loop(chosen: [Strike], beats: Size, passes: Passes, swing: Swing) {
  require not chosen.is_empty()

  // A loop is refused just when it's too long, or its passes overlap as written or as swung.
  claim succeeds
    == (passes * beats <= 1_000_000
      and passes * chosen.size <= 1_000_000
      and is_joined(chosen, beats, Swing {})
      and is_joined(chosen, beats, swing))

  if passes * beats > max_counts {
    fail Refusal { message: "--loop {passes} makes more than {max_counts.with_commas()} counts" }
  }

  if passes * chosen.size > max_strikes {
    fail Refusal { message: "--loop {passes} makes more than {max_strikes.with_commas()} strikes" }
  }

  check_join(chosen[0].count, chosen[chosen.size - 1].count, beats, swing, "--loop", "pass")
}

fn is_in_pass(strike: Strike, section: Section, passes: Passes, pass: Int) -> Bool {
  claim result == belongs(strike, section, passes, pass)

  section.place_of(strike, passes: 1).is_danced(pass, passes)
}

fn moved_to_pass(strike: Strike, section: Section, plan: Plan, pass: Size) -> Strike {
  claim result == moved(strike, section, plan, pass)

  shifted = Strike { ..strike, count: later(strike.count, pass * section.beats) }
  if plan.mirrors(pass) and section.has(strike) { shifted.mirrored() } else { shifted }
}

// Returns the whole routine, with the passes in place of the section.
fn with_passes(dance: [Strike], section: Section, plan: Plan) -> List<Strike> {
  require every strike in dance { strike.count.beat <= max_counts }
  claim result == spliced(dance, section, plan, plan.passes)

  var whole = List<Strike>()
  for pass in 0..plan.passes {
    invariant whole == spliced(dance, section, plan, pass)

    for at, strike in dance {
      invariant whole
        == spliced(dance, section, plan, pass) + stretch(dance[..at], section, plan, pass)

      if is_in_pass(strike, section, plan.passes, pass) {
        whole.push(moved_to_pass(strike, section, plan, pass))
      }
    }
  }

  whole
}

// Returns the judgment of the whole routine, with the passes in place of the section.
pub fn judge_whole(routine: Routine, section: Section, plan: Plan) -> List<Judged> {
  spec own = chosen_from(routine.dance.strikes, section)
  claim if succeeds {
    result == weight.follow(spliced(routine.dance.strikes, section, plan, plan.passes))
      and has_room(routine.dance.strikes, section, plan)
      and (plan.passes == 1 or is_joined(own, section.beats, routine.timing.swing))
  }

  written = routine.dance.strikes
  if plan.passes == 1 {
    proof one_pass_changes_nothing(written, section, plan)
    return weight.follow(written)
  }

  chosen = written.filter(strike => section.has(strike))
  prove chosen == own
  check_loop(chosen, section.beats, plan.passes, routine.timing.swing)
  weight.follow(with_passes(written, section, plan))
}

// The rest of this file says what the passes should hold.

// Whether a strike goes with one of the counts of a section that's danced some times over.
pub spec fn is_within(strike: Strike, section: Section, times: Int) -> Bool {
  section.is_whole
    or 0 <= strike.count.beat + strike.source.lead - section.first < times * section.beats
}

pub spec fn chosen_from(dance: [Strike], section: Section) -> [Strike] {
  dance.filter(strike => is_within(strike, section, 1))
}

// Whether every strike can be moved as far as the last pass.
spec fn has_room(dance: [Strike], section: Section, plan: Plan) -> Bool {
  every strike in dance {
    strike.count.beat + (plan.passes - 1) * section.beats <= counts.max_danced_beat
  }
}

// A strike as it's danced in a pass. `has_room` rules out the first `return`.
spec fn moved(strike: Strike, section: Section, plan: Plan, pass: Int) -> Strike {
  beat = strike.count.beat + pass * section.beats
  if not (-1 <= beat <= counts.max_danced_beat) { return strike }
  shifted = Strike { ..strike, count: Count { ..strike.count, beat } }
  if plan.alternates and pass % 2 != 0 and is_within(strike, section, 1) {
    shifted.mirrored()
  } else {
    shifted
  }
}

// The first so many passes.
pub spec fn repeated(chosen: [Strike], section: Section, plan: Plan, passes: Int) -> [Strike] {
  if passes <= 0 { return [] }
  repeated(chosen, section, plan, passes - 1)
    + chosen.map(strike => moved(strike, section, plan, passes - 1))
}

spec fn belongs(strike: Strike, section: Section, passes: Int, pass: Int) -> Bool {
  is_within(strike, section, 1)
    or (pass == 0 and strike.home() < section.first)
    or (pass == passes - 1 and strike.home() >= section.first + section.beats)
}

// A pass, with the routine's earlier strikes if it's the first, and its later ones if it's the
// last.
spec fn stretch(dance: [Strike], section: Section, plan: Plan, pass: Int) -> [Strike] {
  dance
    .filter(strike => belongs(strike, section, plan.passes, pass))
    .map(strike => moved(strike, section, plan, pass))
}

pub spec fn spliced(dance: [Strike], section: Section, plan: Plan, passes: Int) -> [Strike] {
  if passes <= 0 { return [] }
  spliced(dance, section, plan, passes - 1) + stretch(dance, section, plan, passes - 1)
}

proof fn one_pass_changes_nothing(dance: [Strike], section: Section, plan: Plan) {
  require plan.passes == 1
  claim spliced(dance, section, plan, 1) == dance
}

proof fn stretch_shows_its_pass(dance: [Strike], section: Section, plan: Plan, pass: Int) {
  require has_room(dance, section, plan), 0 <= pass < plan.passes
  claim stretch(dance, section, plan, pass)
      .filter(strike => is_within(strike, section, plan.passes))
    == chosen_from(dance, section).map(strike => moved(strike, section, plan, pass))

  if dance.last() is some(last) {
    stretch_shows_its_pass(dance[..dance.size - 1], section, plan, pass)
    prove 0 <= pass * section.beats <= (plan.passes - 1) * section.beats
    prove if belongs(last, section, plan.passes, pass) {
      is_within(moved(last, section, plan, pass), section, plan.passes)
        == is_within(last, section, 1)
    }
  }
}

pub proof fn just_the_passes_show(dance: [Strike], section: Section, plan: Plan, passes: Int) {
  require has_room(dance, section, plan), 0 <= passes <= plan.passes
  claim spliced(dance, section, plan, passes)
      .filter(strike => is_within(strike, section, plan.passes))
    == repeated(chosen_from(dance, section), section, plan, passes)

  if passes > 0 {
    just_the_passes_show(dance, section, plan, passes - 1)
    stretch_shows_its_pass(dance, section, plan, passes - 1)
  }
}

pub proof fn judging_keeps_strikes(dance: [Judged], whole: [Strike], section: Section, times: Int) {
  require dance.size == whole.size, every i in 0..whole.size { dance[i].strike == whole[i] }
  claim dance
      .filter(judged => is_within(judged.strike, section, times))
      .map(judged => judged.strike)
    == whole.filter(strike => is_within(strike, section, times))

  if whole.size > 0 {
    judging_keeps_strikes(dance[..whole.size - 1], whole[..whole.size - 1], section, times)
  }
}

proof fn any_two_keep_order(dance: [Strike], swing: Swing, i: Int, j: Int) {
  require is_heard_in_order(dance, swing), 0 <= i <= j < dance.size
  claim swing.keeps_order(dance[i].count, dance[j].count)

  if i < j { any_two_keep_order(dance, swing, i, j - 1) }
}

pub proof fn chosen_keep_order(dance: [Strike], section: Section, swing: Swing) {
  require is_heard_in_order(dance, swing)
  claim is_heard_in_order(chosen_from(dance, section), swing)

  prove every i in 0..dance.size {
    every j in i..dance.size { swing.keeps_order(dance[i].count, dance[j].count) }
  } by {
    any_two_keep_order(dance, swing, i, j)
  }
}

// Whether a pass's last strike is heard before the first of the next.
spec fn is_joined(chosen: [Strike], beats: Int, swing: Swing) -> Bool {
  first = chosen.first() else return true
  can_repeat(first.count, chosen[chosen.size - 1].count, beats, swing)
}

// Whether `last` is heard before `first` comes again, `beats` later.
pub spec fn can_repeat(first: Count, last: Count, beats: Int, swing: Swing) -> Bool {
  is_earlier(last.beat, swing.offset(last), first.beat + beats, swing.offset(first))
}

pub proof fn passes_keep_order(
  chosen: [Strike],
  section: Section,
  plan: Plan,
  swing: Swing,
  passes: Int,
) {
  require is_heard_in_order(chosen, swing), has_room(chosen, section, plan)
  require 1 <= passes <= plan.passes, passes == 1 or is_joined(chosen, section.beats, swing)

  spec danced = repeated(chosen, section, plan, passes)
  claim is_heard_in_order(danced, swing)
  claim danced.last() == chosen.last().map(last => moved(last, section, plan, passes - 1))

  if passes > 1 { passes_keep_order(chosen, section, plan, swing, passes - 1) }
  prove 0 <= (passes - 1) * section.beats <= (plan.passes - 1) * section.beats
  prove is_heard_in_order(chosen.map(strike => moved(strike, section, plan, passes - 1)), swing)
}
