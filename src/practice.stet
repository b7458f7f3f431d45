// Chooses the part of a routine that's practiced, loops it, and judges it as part of the whole.
import ./counts { Count, max_counts }
import ./routine { BarSize, Routine }
import ./steps { max_strikes }
import ./strikes { Strike }
import ./timing { Swing, Tempo }
import ./weight { Judged, Weight }

// Bars as they were asked for. The routine may not have them.
pub data Bars { first: Int, last: Int }

pub Bars is Shown {
  fn text(self) -> Text {
    if @first == @last { "{@first}" } else { "{@first}-{@last}" }
  }
}

pub Bars is FromText {
  misfit = "must be a bar or a range of bars, as in 3 or 3-4"

  fn read(text: Str) -> Bars? {
    (first, last) = text.cut('-')
    Bars { first: try first.to_int(), last: try (last else first).to_int() }
  }
}

pub type Passes = Int where 1 <= it <= 100
pub type CountIn = Int where 1 <= it <= 16

const max_tempos = 20
pub data Tempos { list: List<Tempo> } where 1 <= list.size <= max_tempos

pub Tempos is Shown {
  fn text(self) -> Text { @list.map(tempo => "{tempo}").join(",") }
}

pub Tempos is FromText {
  misfit = "must be 1 to 1000, or up to 20 such tempos with commas between them"

  fn read(text: Str) -> Tempos? {
    var list = List<Tempo>()
    for word in text.split(',') { list.push(try Tempo.of(try word.to_int())) }
    if 1 <= list.size <= max_tempos { Tempos { list } } else { none }
  }
}

// How to practice a routine. By default, it's danced whole, once, at its own tempo.
pub data Plan {
  bars: Bars? = none,
  passes: Passes = 1,
  alternates: Bool = false,
  tempos: Tempos? = none,
  count_in: CountIn? = none,
  clicks: Bool = false,
}

// Passes are numbered from 0 here, and from 1 on the sheets.
pub fn Plan.mirrors(self, pass: Int) -> Bool { @alternates and pass % 2 == 1 }

// Why a plan doesn't fit a routine. The message names the option that's at fault.
pub data Refusal { message: Text }

// A run of counts. The whole routine has every strike, even a pickup to a count that never comes.
pub data Section { first: Int, beats: Size, is_whole: Bool }

// Returns the beat after the last.
pub fn Section.end(self) -> Int { @first + @beats }

fn Section.has(self, strike: Strike) -> Bool { @is_whole or @first <= strike.home() < @end() }

fn Section.times(self, passes: Passes) -> Section { Section { ..self, beats: passes * @beats } }

// What's shown and heard of a routine. `section` is one pass, and `dance` has all the passes, with
// counts that run on from each to the next.
pub type Track {
  pub readonly routine: Routine,
  pub readonly plan: Plan,
  pub readonly section: Section,
  pub readonly starting_weight: Weight,
  pub readonly dance: List<Judged>,
}

// Bars are numbered from 1, so a pickup to the routine is in bar 0.
pub fn bar_of(beat: Int, size: BarSize) -> Int { (beat - 1).floor_div(size) + 1 }

// Returns the number that the dancer says on a beat.
pub fn number_of(beat: Int, size: BarSize) -> Int { (beat - 1).floor_mod(size) + 1 }

fn section_of(routine: Routine, chosen: Bars?) -> Section {
  bars = chosen else return Section { first: 1, beats: routine.dance.beats, is_whole: true }
  size = routine.bar_size
  last_bar = bar_of(routine.dance.beats, size)
  if bars.first > bars.last { fail Refusal { message: "--bars {bars} runs backwards" } }
  if bars.first < 1 or bars.last > last_bar {
    fail Refusal { message: "--bars {bars} isn't between 1 and the routine's last bar, {last_bar}" }
  }

  beats = (bars.last - bars.first + 1) * size
  section = Section { first: (bars.first - 1) * size + 1, beats, is_whole: false }
  if beats > max_counts {
    fail Refusal { message: "--bars {bars} makes more than {max_counts.with_commas()} counts" }
  }

  if not routine.dance.strikes.any(strike => section.has(strike)) {
    fail Refusal { message: "--bars {bars} has no strike" }
  }

  section
}

fn later(count: Count, beats: Size) -> Count {
  count.later_by(beats) else panic("a round's counts are limited")
}

fn check_loop(chosen: [Strike], beats: Size, passes: Passes, swing: Swing) {
  if passes * beats > max_counts {
    fail Refusal { message: "--loop {passes} makes more than {max_counts.with_commas()} counts" }
  }

  if passes * chosen.size > max_strikes {
    fail Refusal { message: "--loop {passes} makes more than {max_strikes.with_commas()} strikes" }
  }

  last = chosen[chosen.size - 1].count
  next = later(chosen[0].count, beats)
  if not last.is_before(next) {
    fail Refusal {
      message: "--loop would start the next pass on {next.spelling()}, but there's already a strike on {last.spelling()}",
    }
  }

  if not swing.is_heard_before(last, next) {
    fail Refusal {
      message: "--loop would start the next pass on '{next.syllable()}', which with this swing no longer comes after '{last.syllable()}'",
    }
  }
}

// What's before the section is danced along with the first pass, and what's after it with the last.
// Going by each strike, and not by slices, allows for one that's between a pickup and its count.
fn is_danced_with(strike: Strike, section: Section, plan: Plan, pass: Int) -> Bool {
  section.has(strike) or pass == if strike.home() < section.first { 0 } else { plan.passes - 1 }
}

fn in_pass(strike: Strike, section: Section, plan: Plan, pass: Size) -> Strike {
  moved = Strike { ..strike, count: later(strike.count, pass * section.beats) }
  if plan.mirrors(pass) and section.has(strike) { moved.mirrored() } else { moved }
}

// Returns the whole routine, with the passes in place of the section.
fn with_passes(dance: [Strike], section: Section, plan: Plan) -> List<Strike> {
  var whole = List<Strike>()
  for pass in 0..plan.passes {
    for strike in dance {
      if is_danced_with(strike, section, plan, pass) {
        whole.push(in_pass(strike, section, plan, pass))
      }
    }
  }

  whole
}

pub fn Track.of(take routine: Routine, plan: Plan = Plan {}) -> Track {
  claim if succeeds {
    result.routine == old routine and result.plan == plan and result.is_judged_in_place()
  }

  section = section_of(routine, plan.bars)
  written = routine.dance.strikes
  var dance = if plan.passes == 1 {
    weight.follow(written)
  } else {
    chosen = written.filter(strike => section.has(strike))
    check_loop(chosen, section.beats, plan.passes, routine.timing.swing)
    weight.follow(with_passes(written, section, plan))
  }

  shown = section.times(plan.passes)
  from = dance.find_where(judged => shown.has(judged.strike)) else panic("there's a strike")
  starting_weight = if from == 0 { Weight.both } else { dance[from - 1].weight_after }
  dance.retain(judged => shown.has(judged.strike))
  Track { routine, plan, section, starting_weight, dance }
}

// Returns the first count, or the beat that a pickup starts in.
pub fn Track.first_beat(self) -> Int { min(@dance[0].strike.count.beat, @section.first) }

// Returns the beats that are clicked: the count-in's, and then the passes' if they were asked for.
pub fn Track.clicked(self) -> Section {
  count_in = @plan.count_in else 0
  beats = count_in + if @plan.clicks { @all_passes().beats } else { 0 }
  Section { first: @section.first - count_in, beats, is_whole: false }
}

// Whether a beat of the count-in or of a pass is a bar's count 1, as the routine counts it.
pub fn Track.is_count_one(self, beat: Int) -> Bool {
  own = if beat < @section.first {
    beat
  } else {
    @section.first + (beat - @section.first) % @section.beats
  }

  number_of(own, @routine.bar_size) == 1
}

// Returns the beat that a round begins on.
pub fn Track.round_start(self) -> Int { min(@first_beat(), @clicked().first) }

// Each tempo gets a round of all the passes.
pub fn Track.tempos(self) -> Tempos { @plan.tempos else Tempos { list: [@routine.timing.tempo] } }

// Returns the counts of all the passes.
pub fn Track.all_passes(self) -> Section { @section.times(@plan.passes) }

pub fn Track.strikes_per_pass(self) -> Int { @dance.size / @plan.passes }

pub fn Track.pass_of(self, at: Int) -> Int { at / @strikes_per_pass() }

pub fn Track.begins_pass(self, at: Int) -> Bool { at % @strikes_per_pass() == 0 }

// Returns the count that a strike has in the routine itself.
pub fn Track.own_count(self, at: Int) -> Count {
  count = @dance[at].strike.count
  Count { ..count, beat: count.beat - @pass_of(at) * @section.beats }
}

// The rest of this file says what a track should hold.

pub spec fn Track.is_judged_in_place(self) -> Bool {
  @dance == weight.follow(with_passes(@routine.dance.strikes, @section, @plan))
    .filter(judged => @all_passes().has(judged.strike))
}
