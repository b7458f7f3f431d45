// The track: the part of a routine that's practiced, with each of its strikes judged.
import ./counts { Count }
import ./loops { chosen_from, is_within, judge_whole, repeated, spliced }
import ./nonstop { can_run_on, check_rounds }
import ./plans { Plan, Tempos }
import ./routine { Routine, is_heard_in_order }
import ./sections { Section, Span, section_of }
import ./timing { Swing }
import ./weight { Judged, Weight }

// What's shown and heard of a routine. `section` is one pass, and `dance` has all the passes, with
// counts that run on from each to the next.
pub type Track {
  pub readonly routine: Routine,
  pub readonly plan: Plan,
  pub readonly section: Section,
  pub readonly starting_weight: Weight,
  pub readonly dance: List<Judged>,
}

pub fn Track.of(take routine: Routine, plan: Plan = Plan {}) -> Track {
  spec written = (old routine).dance.strikes
  spec swing = (old routine).timing.swing
  claim if succeeds { result.routine == old routine and result.plan == plan }
  claim if succeeds { result.section == section_of(old routine, plan.bars) }
  claim if succeeds { result.is_judged_in_place() }

  // Every pass has just the chosen strikes, on their own counts and feet, apart from mirroring.
  claim if succeeds {
    result.dance.map(judged => judged.strike)
      == repeated(chosen_from(written, result.section), result.section, plan, plan.passes)
  }

  // Danced once, they have the marks that they have on the whole sheet.
  claim if succeeds and plan.passes == 1 {
    result.dance
        == weight.follow(written).filter(judged => is_within(judged.strike, result.section, 1))
      and if plan.bars is none { result.dance == weight.follow(written) }
  }

  // No pass is heard out of order with another.
  claim if succeeds and is_heard_in_order(written, swing) {
    is_heard_in_order(result.dance.map(judged => judged.strike), swing)
  }

  // Each nonstop round starts after the last strike of the one before, as written and as swung.
  claim if succeeds and plan.joins_rounds() {
    beats = plan.passes * result.section.beats
    can_run_on(result.dance, beats, Swing {}) and can_run_on(result.dance, beats, swing)
  }

  section = section_of(routine, plan.bars)
  var dance = judge_whole(routine, section, plan)
  proof loops.judging_keeps_strikes(
    dance,
    spliced(written, section, plan, plan.passes),
    section,
    plan.passes,
  )
  proof loops.just_the_passes_show(written, section, plan, plan.passes)
  spec whole = dance
  from = dance.find_where(judged => section.shows(judged.strike, plan.passes))
    else panic("there's a strike")
  if plan.joins_rounds() { check_rounds(dance, section, plan, routine.timing.swing) }
  starting_weight = if from == 0 { Weight.both } else { dance[from - 1].weight_after }
  dance.retain(judged => section.shows(judged.strike, plan.passes))
  prove dance == whole.filter(judged => is_within(judged.strike, section, plan.passes))
  proof if is_heard_in_order(written, swing) {
    loops.chosen_keep_order(written, section, swing)
    loops.passes_keep_order(chosen_from(written, section), section, plan, swing, plan.passes)
  }

  Track { routine, plan, section, starting_weight, dance }
}

// Returns the first count, or the beat that a pickup starts in.
pub fn Track.first_beat(self) -> Int { min(@dance[0].strike.count.beat, @section.first) }

// Each tempo gets a round of all the passes.
pub fn Track.tempos(self) -> Tempos { @plan.tempos else Tempos { list: [@routine.timing.tempo] } }

// Returns the counts of all the passes.
pub fn Track.all_passes(self) -> Span { @section.span(@plan.passes) }

pub fn Track.strikes_per_pass(self) -> Int { @dance.size / @plan.passes }

pub fn Track.pass_of(self, at: Int) -> Int { at / @strikes_per_pass() }

pub fn Track.begins_pass(self, at: Int) -> Bool { at % @strikes_per_pass() == 0 }

// Returns the count that a strike has in the routine itself.
pub fn Track.own_count(self, at: Int) -> Count {
  count = @dance[at].strike.count
  Count { ..count, beat: count.beat - @pass_of(at) * @section.beats }
}

// The rest of this file says what a track should hold.

// Whether the track shows just the passes, as they're judged in place in the whole routine.
pub spec fn Track.is_judged_in_place(self) -> Bool {
  whole = spliced(@routine.dance.strikes, @section, @plan, @plan.passes)
  @dance == weight.follow(whole).filter(judged => is_within(judged.strike, @section, @plan.passes))
}
