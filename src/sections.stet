// Chooses the bars of a routine that are practiced.
import ./counts { max_counts }
import ./plans { Bars, Passes, Refusal }
import ./routine { BarSize, Routine }
import ./strikes { Strike }

// Bars are numbered from 1, so a pickup to the routine is in bar 0.
pub fn bar_of(beat: Int, size: BarSize) -> Int { (beat - 1).floor_div(size) + 1 }

// Returns the number that the dancer says on a beat.
pub fn number_of(beat: Int, size: BarSize) -> Int { (beat - 1).floor_mod(size) + 1 }

// A run of counts.
pub data Span { first: Int, beats: Size }

// Returns the beat after the last.
pub fn Span.end(self) -> Int { @first + @beats }

// The part of a routine that one pass dances. The whole routine has every strike, even a pickup to
// a count that never comes.
pub data Section { first: Int, beats: Size, is_whole: Bool }

// Returns the counts that some passes take, which run on from each pass to the next.
pub fn Section.span(self, passes: Passes) -> Span { Span { first: @first, beats: passes * @beats } }

// Returns the beat after the last.
pub fn Section.end(self) -> Int { @span(passes: 1).end() }

// Where a strike of the routine is, compared with those that are practiced.
pub type Place = before | within | after

// Returns a strike's place in a routine that has some passes instead of the section.
pub fn Section.place_of(self, strike: Strike, passes: Passes) -> Place {
  if @is_whole { return :within }
  if strike.home() < @first { return :before }
  if strike.home() < @first + passes * @beats { :within } else { :after }
}

// Whether a strike is in any of some passes, and so is shown and heard.
pub fn Section.shows(self, strike: Strike, passes: Passes) -> Bool {
  @place_of(strike, passes) == :within
}

// Whether a strike of the routine, as it's written, goes with the section.
pub fn Section.has(self, strike: Strike) -> Bool { @shows(strike, passes: 1) }

// What's practiced is danced some times in a row, as passes or as nonstop rounds. What's before it
// is danced along with the first time, and what's after it with the last. Going by each strike, and
// not by slices, allows for one that's between a pickup and its count.
pub fn Place.is_danced(self, time: Int, times: Int) -> Bool {
  match self {
    :before => time == 0
    :within => true
    :after => time == times - 1
  }
}

pub fn section_of(routine: Routine, chosen: Bars?) -> Section {
  // Bars are taken whole, and are refused unless the routine has them and they have a strike.
  claim if succeeds { result.is_whole == (chosen is none) }
  claim if chosen is some(bars) {
    first = (bars.first - 1) * routine.bar_size + 1
    last = bars.last * routine.bar_size
    succeeds
        == (1 <= bars.first <= bars.last
          and last - routine.bar_size < routine.dance.beats
          and last - first < 1_000_000
          and any strike in routine.dance.strikes { first <= strike.home() <= last })
      and if succeeds { result.first == first and result.end() == last + 1 }
  } else {
    succeeds and result.first == 1 and result.beats == routine.dance.beats
  }

  bars = chosen else return Section { first: 1, beats: routine.dance.beats, is_whole: true }
  size = routine.bar_size
  last_bar = bar_of(routine.dance.beats, size)
  if bars.first > bars.last { fail Refusal { message: "--bars {bars} runs backwards" } }
  if bars.first < 1 or bars.last > last_bar {
    fail Refusal { message: "--bars {bars} isn't between 1 and the routine's last bar, {last_bar}" }
  }

  beats = (bars.last - bars.first + 1) * size
  section = Section { first: (bars.first - 1) * size + 1, beats, is_whole: false }
  if beats > max_counts {
    fail Refusal { message: "--bars {bars} makes more than {max_counts.with_commas()} counts" }
  }

  if not routine.dance.strikes.any(strike => section.has(strike)) {
    fail Refusal { message: "--bars {bars} has no strike" }
  }

  section
}
