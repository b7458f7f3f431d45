// Chooses the part of a routine that's practiced, loops it, and judges it as part of the whole.
import ./counts { Count, max_counts }
import ./plans { Passes, Plan, Refusal, Tempos }
import ./routine { Routine, is_heard_in_order }
import ./sections { Section, number_of, section_of }
import ./steps { max_strikes }
import ./strikes { Strike }
import ./timing { Swing, is_earlier }
import ./weight { Fault, Judged, Weight }

// What's shown and heard of a routine. `section` is one pass, and `dance` has all the passes, with
// counts that run on from each to the next.
pub type Track {
  pub readonly routine: Routine,
  pub readonly plan: Plan,
  pub readonly section: Section,
  pub readonly starting_weight: Weight,
  pub readonly dance: List<Judged>,
}

pub fn later(count: Count, beats: Size) -> Count {
  count.later_by(beats) else panic("a round's counts are limited")
}

// Checks that what runs from `first` to `last` can begin again `beats` later.
fn check_join(first: Count, last: Count, beats: Size, swing: Swing, option: Str, what: Str) {
  claim succeeds
    == (can_repeat(first, last, beats, Swing {}) and can_repeat(first, last, beats, swing))

  next = later(first, beats)
  if not last.is_before(next) {
    fail Refusal {
      message: "{option} would start the next {what} on {next.spelling()}, but there's already a strike on {last.spelling()}",
    }
  }

  if not swing.is_heard_before(last, next) {
    fail Refusal {
      message: "{option} would start the next {what} on '{next.syllable()}', which with this swing no longer comes after '{last.syllable()}'",
    }
  }
}

fn check_loop(chosen: [Strike], beats: Size, passes: Passes, swing: Swing) {
  require not chosen.is_empty()

  // A loop is refused just when it's too long, or its passes overlap as written or as swung.
  claim succeeds
    == (passes * beats <= 1_000_000
      and passes * chosen.size <= 1_000_000
      and is_joined(chosen, beats, Swing {})
      and is_joined(chosen, beats, swing))

  if passes * beats > max_counts {
    fail Refusal { message: "--loop {passes} makes more than {max_counts.with_commas()} counts" }
  }

  if passes * chosen.size > max_strikes {
    fail Refusal { message: "--loop {passes} makes more than {max_strikes.with_commas()} strikes" }
  }

  check_join(chosen[0].count, chosen[chosen.size - 1].count, beats, swing, "--loop", "pass")
}

// What's before the section is danced along with the first pass, and what's after it with the last.
// Going by each strike, and not by slices, allows for one that's between a pickup and its count.
fn is_danced_with(strike: Strike, section: Section, passes: Passes, pass: Int) -> Bool {
  claim result == belongs(strike, section, passes, pass)

  section.has(strike) or pass == if strike.home() < section.first { 0 } else { passes - 1 }
}

fn in_pass(strike: Strike, section: Section, plan: Plan, pass: Size) -> Strike {
  claim result == moved(strike, section, plan, pass)

  shifted = Strike { ..strike, count: later(strike.count, pass * section.beats) }
  if plan.mirrors(pass) and section.has(strike) { shifted.mirrored() } else { shifted }
}

// Returns the whole routine, with the passes in place of the section.
fn with_passes(dance: [Strike], section: Section, plan: Plan) -> List<Strike> {
  require every strike in dance { strike.count.beat <= max_counts }
  claim result == spliced(dance, section, plan, plan.passes)

  var whole = List<Strike>()
  for pass in 0..plan.passes {
    invariant whole == spliced(dance, section, plan, pass)

    for at, strike in dance {
      invariant whole
        == spliced(dance, section, plan, pass) + stretch(dance[..at], section, plan, pass)

      if is_danced_with(strike, section, plan.passes, pass) {
        whole.push(in_pass(strike, section, plan, pass))
      }
    }
  }

  whole
}

// Returns the judgment of the whole routine, with the passes in place of the section.
fn judge_whole(routine: Routine, section: Section, plan: Plan) -> List<Judged> {
  spec own = chosen_from(routine.dance.strikes, section)
  claim if succeeds {
    result == weight.follow(spliced(routine.dance.strikes, section, plan, plan.passes))
      and has_room(routine.dance.strikes, section, plan)
      and (plan.passes == 1 or is_joined(own, section.beats, routine.timing.swing))
  }

  written = routine.dance.strikes
  if plan.passes == 1 {
    proof one_pass_changes_nothing(written, section, plan)
    return weight.follow(written)
  }

  chosen = written.filter(strike => section.has(strike))
  prove chosen == own
  check_loop(chosen, section.beats, plan.passes, routine.timing.swing)
  weight.follow(with_passes(written, section, plan))
}

// Returns the next strike after a nonstop round that could land a hop, on that round's own counts.
// One that's past the last count that can be danced is too late for any.
fn landing_after(whole: [Judged], shown: Section, rounds: Passes, round: Int) -> Strike? {
  for next in round + 1..rounds {
    Judged { strike, .. } = whole.first_where(judged => {
      weight.is_landing(judged.strike.move) and is_danced_with(judged.strike, shown, rounds, next)
    }) else continue

    return Strike { ..strike, count: try strike.count.later_by((next - round) * shown.beats) }
  }

  none
}

fn changed_mark(strike: Strike, fault: Fault?, round: Int) -> Refusal {
  name = "the {strike.foot.name} foot's {strike.move.spelling()} (line {strike.source.line})"
  message = match fault {
    some(found) => "--nonstop would make {name} impossible in round {round + 1}: {found.reason}"
    none => "--nonstop would make {name} possible in round {round + 1}, though the sheet marks it"
  }

  Refusal { message }
}

// Nonstop rounds leave no time to return to the starting weight, so it's followed through them as
// through passes. One round's marks stand for them all, so each has to have those of `whole`.
// Twenty rounds can be too long to hold at once, so they're judged one at a time.
fn check_marks(whole: [Judged], shown: Section, rounds: Passes) {
  var carried = Weight.both
  for round in 0..rounds {
    danced = whole.filter(judged => is_danced_with(judged.strike, shown, rounds, round))
    var strikes = danced.map(judged => judged.strike)
    if landing_after(whole, shown, rounds, round) is some(landing) { strikes.push(landing) }
    timely = weight.timely_landings(strikes)
    for at, on_sheet in danced {
      Judged { strike, fault, weight_after } = weight.judge(carried, on_sheet.strike, timely[at])
      if shown.has(strike) and (fault is none) != (on_sheet.fault is none) {
        fail changed_mark(strike, fault, round)
      }

      carried = weight_after
    }
  }
}

fn check_rounds(whole: [Judged], shown: Section, rounds: Passes, swing: Swing) {
  spec dance = whole.filter(judged => shown.has(judged.strike))
  claim if succeeds {
    can_run_on(dance, shown.beats, Swing {}) and can_run_on(dance, shown.beats, swing)
  }

  first = whole.first_where(judged => shown.has(judged.strike)) else panic("there's a strike")
  last = whole.last_where(judged => shown.has(judged.strike)) else panic("there's a strike")
  prove dance.first() == first and dance.last() == last
  check_join(first.strike.count, last.strike.count, shown.beats, swing, "--nonstop", "round")
  check_marks(whole, shown, rounds)
}

pub fn Track.of(take routine: Routine, plan: Plan = Plan {}) -> Track {
  spec written = (old routine).dance.strikes
  spec swing = (old routine).timing.swing
  claim if succeeds { result.routine == old routine and result.plan == plan }
  claim if succeeds { result.section == section_of(old routine, plan.bars) }
  claim if succeeds { result.is_judged_in_place() }

  // Every pass has just the chosen strikes, on their own counts and feet, apart from mirroring.
  claim if succeeds {
    result.dance.map(judged => judged.strike)
      == repeated(chosen_from(written, result.section), result.section, plan, plan.passes)
  }

  // Danced once, they have the marks that they have on the whole sheet.
  claim if succeeds and plan.passes == 1 {
    result.dance
        == weight.follow(written).filter(judged => is_within(judged.strike, result.section, 1))
      and if plan.bars is none { result.dance == weight.follow(written) }
  }

  // No pass is heard out of order with another.
  claim if succeeds and is_heard_in_order(written, swing) {
    every at in 1..result.dance.size {
      swing.keeps_order(result.dance[at - 1].strike.count, result.dance[at].strike.count)
    }
  }

  // Each nonstop round starts after the last strike of the one before, as written and as swung.
  claim if succeeds and plan.joins_rounds() {
    beats = plan.passes * result.section.beats
    can_run_on(result.dance, beats, Swing {}) and can_run_on(result.dance, beats, swing)
  }

  section = section_of(routine, plan.bars)
  var dance = judge_whole(routine, section, plan)
  proof judging_keeps_strikes(
    dance,
    spliced(written, section, plan, plan.passes),
    section,
    plan.passes,
  )
  proof just_the_passes_show(written, section, plan, plan.passes)
  spec whole = dance
  shown = section.times(plan.passes)
  from = dance.find_where(judged => shown.has(judged.strike)) else panic("there's a strike")
  if plan.joins_rounds() {
    check_rounds(dance, shown, plan.rounds(), routine.timing.swing)
  }

  starting_weight = if from == 0 { Weight.both } else { dance[from - 1].weight_after }
  dance.retain(judged => shown.has(judged.strike))
  prove dance == whole.filter(judged => is_within(judged.strike, section, plan.passes))
  proof if is_heard_in_order(written, swing) {
    chosen_keep_order(written, section, swing)
    passes_keep_order(chosen_from(written, section), section, plan, swing, plan.passes)
  }

  Track { routine, plan, section, starting_weight, dance }
}

// Returns the first count, or the beat that a pickup starts in.
pub fn Track.first_beat(self) -> Int { min(@dance[0].strike.count.beat, @section.first) }

// Whether the round before runs straight into this one. Rounds are numbered from 0.
fn Track.is_run_into(self, round: Int) -> Bool { @plan.nonstop and round > 0 }

// Returns the beats that are clicked: any count-in's, and then the passes' if they were asked for.
pub fn Track.clicked(self, round: Int) -> Section {
  count_in = if @is_run_into(round) { 0 } else { @plan.count_in else 0 }
  beats = count_in + if @plan.clicks { @all_passes().beats } else { 0 }
  Section { first: @section.first - count_in, beats, is_whole: false }
}

// Whether a beat of the count-in or of a pass is a bar's count 1, as the routine counts it.
pub fn Track.is_count_one(self, beat: Int) -> Bool {
  own = if beat < @section.first {
    beat
  } else {
    @section.first + (beat - @section.first) % @section.beats
  }

  number_of(own, @routine.bar_size) == 1
}

// Returns the beat that a round begins on. One that's run into leaves its pickup to the one before.
pub fn Track.round_start(self, round: Int) -> Int {
  if @is_run_into(round) { @section.first } else { min(@first_beat(), @clicked(round).first) }
}

// Each tempo gets a round of all the passes.
pub fn Track.tempos(self) -> Tempos { @plan.tempos else Tempos { list: [@routine.timing.tempo] } }

// Returns the counts of all the passes.
pub fn Track.all_passes(self) -> Section { @section.times(@plan.passes) }

pub fn Track.strikes_per_pass(self) -> Int { @dance.size / @plan.passes }

pub fn Track.pass_of(self, at: Int) -> Int { at / @strikes_per_pass() }

pub fn Track.begins_pass(self, at: Int) -> Bool { at % @strikes_per_pass() == 0 }

// Returns the count that a strike has in the routine itself.
pub fn Track.own_count(self, at: Int) -> Count {
  count = @dance[at].strike.count
  Count { ..count, beat: count.beat - @pass_of(at) * @section.beats }
}

// The rest of this file says what a track should hold.

// Whether the track shows just the passes, as they're judged in place in the whole routine.
pub spec fn Track.is_judged_in_place(self) -> Bool {
  whole = spliced(@routine.dance.strikes, @section, @plan, @plan.passes)
  @dance == weight.follow(whole).filter(judged => is_within(judged.strike, @section, @plan.passes))
}

// Whether a round's last strike is heard before the first of one that follows with no break.
pub spec fn can_run_on(dance: [Judged], beats: Int, swing: Swing) -> Bool {
  first = dance.first() else return true
  can_repeat(first.strike.count, dance[dance.size - 1].strike.count, beats, swing)
}

// Whether a strike goes with one of the counts of a section that's danced some times over.
spec fn is_within(strike: Strike, section: Section, times: Int) -> Bool {
  section.is_whole
    or 0 <= strike.count.beat + strike.source.lead - section.first < times * section.beats
}

spec fn chosen_from(dance: [Strike], section: Section) -> [Strike] {
  dance.filter(strike => is_within(strike, section, 1))
}

// Whether every strike can be moved as far as the last pass.
spec fn has_room(dance: [Strike], section: Section, plan: Plan) -> Bool {
  every strike in dance {
    strike.count.beat + (plan.passes - 1) * section.beats <= counts.max_danced_beat
  }
}

// A strike as it's danced in a pass. `has_room` rules out the first `return`.
spec fn moved(strike: Strike, section: Section, plan: Plan, pass: Int) -> Strike {
  beat = strike.count.beat + pass * section.beats
  if not (-1 <= beat <= counts.max_danced_beat) { return strike }
  shifted = Strike { ..strike, count: Count { ..strike.count, beat } }
  if plan.alternates and pass % 2 != 0 and is_within(strike, section, 1) {
    shifted.mirrored()
  } else {
    shifted
  }
}

// The first so many passes.
spec fn repeated(chosen: [Strike], section: Section, plan: Plan, passes: Int) -> [Strike] {
  if passes <= 0 { return [] }
  repeated(chosen, section, plan, passes - 1)
    + chosen.map(strike => moved(strike, section, plan, passes - 1))
}

spec fn belongs(strike: Strike, section: Section, passes: Int, pass: Int) -> Bool {
  is_within(strike, section, 1)
    or (pass == 0 and strike.home() < section.first)
    or (pass == passes - 1 and strike.home() >= section.first + section.beats)
}

// A pass, with the routine's earlier strikes if it's the first, and its later ones if it's the
// last.
spec fn stretch(dance: [Strike], section: Section, plan: Plan, pass: Int) -> [Strike] {
  dance
    .filter(strike => belongs(strike, section, plan.passes, pass))
    .map(strike => moved(strike, section, plan, pass))
}

spec fn spliced(dance: [Strike], section: Section, plan: Plan, passes: Int) -> [Strike] {
  if passes <= 0 { return [] }
  spliced(dance, section, plan, passes - 1) + stretch(dance, section, plan, passes - 1)
}

proof fn one_pass_changes_nothing(dance: [Strike], section: Section, plan: Plan) {
  require plan.passes == 1
  claim spliced(dance, section, plan, 1) == dance
}

proof fn stretch_shows_its_pass(dance: [Strike], section: Section, plan: Plan, pass: Int) {
  require has_room(dance, section, plan), 0 <= pass < plan.passes
  claim stretch(dance, section, plan, pass)
      .filter(strike => is_within(strike, section, plan.passes))
    == chosen_from(dance, section).map(strike => moved(strike, section, plan, pass))

  if dance.last() is some(last) {
    stretch_shows_its_pass(dance[..dance.size - 1], section, plan, pass)
    prove 0 <= pass * section.beats <= (plan.passes - 1) * section.beats
    prove if belongs(last, section, plan.passes, pass) {
      is_within(moved(last, section, plan, pass), section, plan.passes)
        == is_within(last, section, 1)
    }
  }
}

proof fn just_the_passes_show(dance: [Strike], section: Section, plan: Plan, passes: Int) {
  require has_room(dance, section, plan), 0 <= passes <= plan.passes
  claim spliced(dance, section, plan, passes)
      .filter(strike => is_within(strike, section, plan.passes))
    == repeated(chosen_from(dance, section), section, plan, passes)

  if passes > 0 {
    just_the_passes_show(dance, section, plan, passes - 1)
    stretch_shows_its_pass(dance, section, plan, passes - 1)
  }
}

proof fn judging_keeps_strikes(dance: [Judged], whole: [Strike], section: Section, times: Int) {
  require dance.size == whole.size, every i in 0..whole.size { dance[i].strike == whole[i] }
  claim dance
      .filter(judged => is_within(judged.strike, section, times))
      .map(judged => judged.strike)
    == whole.filter(strike => is_within(strike, section, times))

  if whole.size > 0 {
    judging_keeps_strikes(dance[..whole.size - 1], whole[..whole.size - 1], section, times)
  }
}

proof fn any_two_keep_order(dance: [Strike], swing: Swing, i: Int, j: Int) {
  require is_heard_in_order(dance, swing), 0 <= i <= j < dance.size
  claim swing.keeps_order(dance[i].count, dance[j].count)

  if i < j { any_two_keep_order(dance, swing, i, j - 1) }
}

proof fn chosen_keep_order(dance: [Strike], section: Section, swing: Swing) {
  require is_heard_in_order(dance, swing)
  claim is_heard_in_order(chosen_from(dance, section), swing)

  prove every i in 0..dance.size {
    every j in i..dance.size { swing.keeps_order(dance[i].count, dance[j].count) }
  } by {
    any_two_keep_order(dance, swing, i, j)
  }
}

// Whether a pass's last strike is heard before the first of the next.
spec fn is_joined(chosen: [Strike], beats: Int, swing: Swing) -> Bool {
  first = chosen.first() else return true
  can_repeat(first.count, chosen[chosen.size - 1].count, beats, swing)
}

// Whether `last` is heard before `first` comes again, `beats` later.
spec fn can_repeat(first: Count, last: Count, beats: Int, swing: Swing) -> Bool {
  is_earlier(last.beat, swing.offset(last), first.beat + beats, swing.offset(first))
}

proof fn passes_keep_order(
  chosen: [Strike],
  section: Section,
  plan: Plan,
  swing: Swing,
  passes: Int,
) {
  require is_heard_in_order(chosen, swing), has_room(chosen, section, plan)
  require 1 <= passes <= plan.passes, passes == 1 or is_joined(chosen, section.beats, swing)

  spec danced = repeated(chosen, section, plan, passes)
  claim is_heard_in_order(danced, swing)
  claim danced.last() == chosen.last().map(last => moved(last, section, plan, passes - 1))

  if passes > 1 { passes_keep_order(chosen, section, plan, swing, passes - 1) }
  prove 0 <= (passes - 1) * section.beats <= (plan.passes - 1) * section.beats
  prove is_heard_in_order(chosen.map(strike => moved(strike, section, plan, passes - 1)), swing)
}
