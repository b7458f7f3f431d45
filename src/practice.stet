// Chooses the part of a routine that's practiced, and judges it as part of the whole.
import ./counts { max_counts }
import ./routine { BarSize, Routine }
import ./strikes { Strike }
import ./weight { Judged, Weight }

// Bars as they were asked for. The routine may not have them.
pub data Bars { first: Int, last: Int }

pub Bars is Shown {
  fn text(self) -> Text {
    if @first == @last { "{@first}" } else { "{@first}-{@last}" }
  }
}

pub Bars is FromText {
  misfit = "must be a bar or a range of bars, as in 3 or 3-4"

  fn read(text: Str) -> Bars? {
    (first, last) = text.cut('-')
    Bars { first: try first.to_int(), last: try (last else first).to_int() }
  }
}

// How to practice a routine. By default, it's danced whole.
pub data Plan { bars: Bars? = none }

// Why a plan doesn't fit a routine. The message names the option that's at fault.
pub data Refusal { message: Text }

// A run of counts. The whole routine has every strike, even a pickup to a count that never comes.
pub data Section { first: Int, beats: Size, is_whole: Bool }

// Returns the beat after the last.
pub fn Section.end(self) -> Int { @first + @beats }

fn Section.has(self, strike: Strike) -> Bool { @is_whole or @first <= strike.home() < @end() }

// What's shown and heard of a routine.
pub type Track {
  pub readonly routine: Routine,
  pub readonly plan: Plan,
  pub readonly section: Section,
  pub readonly starting_weight: Weight,
  pub readonly dance: List<Judged>,
}

// Bars are numbered from 1, so a pickup to the routine is in bar 0.
pub fn bar_of(beat: Int, size: BarSize) -> Int { (beat - 1).floor_div(size) + 1 }

// Returns the number that the dancer says on a beat.
pub fn number_of(beat: Int, size: BarSize) -> Int { (beat - 1).floor_mod(size) + 1 }

fn section_of(routine: Routine, chosen: Bars?) -> Section {
  bars = chosen else return Section { first: 1, beats: routine.dance.beats, is_whole: true }
  size = routine.bar_size
  last_bar = bar_of(routine.dance.beats, size)
  if bars.first > bars.last { fail Refusal { message: "--bars {bars} runs backwards" } }
  if bars.first < 1 or bars.last > last_bar {
    fail Refusal { message: "--bars {bars} isn't between 1 and the routine's last bar, {last_bar}" }
  }

  beats = (bars.last - bars.first + 1) * size
  section = Section { first: (bars.first - 1) * size + 1, beats, is_whole: false }
  if beats > max_counts {
    fail Refusal { message: "--bars {bars} makes more than {max_counts.with_commas()} counts" }
  }

  if not routine.dance.strikes.any(strike => section.has(strike)) {
    fail Refusal { message: "--bars {bars} has no strike" }
  }

  section
}

pub fn Track.of(take routine: Routine, plan: Plan = Plan {}) -> Track {
  claim if succeeds {
    result.routine == old routine and result.plan == plan and result.is_judged_in_place()
  }

  section = section_of(routine, plan.bars)
  var dance = weight.follow(routine.dance.strikes)
  from = dance.find_where(judged => section.has(judged.strike)) else panic("there's a strike")
  starting_weight = if from == 0 { Weight.both } else { dance[from - 1].weight_after }
  dance.retain(judged => section.has(judged.strike))
  Track { routine, plan, section, starting_weight, dance }
}

// Returns the first count, or the beat that a pickup starts in.
pub fn Track.first_beat(self) -> Int { min(@dance[0].strike.count.beat, @section.first) }

// The rest of this file says what a track should hold.

pub spec fn Track.is_judged_in_place(self) -> Bool {
  @dance == weight.follow(@routine.dance.strikes).filter(judged => @section.has(judged.strike))
}
