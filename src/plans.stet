// How a routine is to be practiced, and the option values that say so.
import ./timing { Tempo }

// Bars as they were asked for. The routine may not have them.
pub data Bars { first: Int, last: Int }

pub Bars is Shown {
  fn text(self) -> Text {
    if @first == @last { "{@first}" } else { "{@first}-{@last}" }
  }
}

pub Bars is FromText {
  misfit = "must be a bar or a range of bars, as in 3 or 3-4"

  fn read(text: Str) -> Bars? {
    (first, last) = text.cut('-')
    Bars { first: try first.to_int(), last: try (last else first).to_int() }
  }
}

pub type Passes = Int where 1 <= it <= 100
pub type CountIn = Int where 1 <= it <= 16

// Each tempo gets a round.
const max_tempos = 20
pub type Rounds = Int where 1 <= it <= max_tempos
pub data Tempos { list: List<Tempo> } where 1 <= list.size <= max_tempos

pub Tempos is Shown {
  fn text(self) -> Text { @list.map(tempo => "{tempo}").join(",") }
}

pub Tempos is FromText {
  misfit = "must be 1 to 1000, or up to 20 such tempos with commas between them"

  fn read(text: Str) -> Tempos? {
    var list = List<Tempo>()
    for word in text.split(',') { list.push(try Tempo.of(try word.to_int())) }
    if 1 <= list.size <= max_tempos { Tempos { list } } else { none }
  }
}

// How to practice a routine. By default, it's danced whole, once, at its own tempo.
pub data Plan {
  bars: Bars? = none,
  passes: Passes = 1,
  alternates: Bool = false,
  tempos: Tempos? = none,
  count_in: CountIn? = none,
  clicks: Bool = false,
  nonstop: Bool = false,
}

pub fn Plan.rounds(self) -> Rounds { @tempos?.list.size else 1 }

// Whether there are several rounds, and each runs straight into the next.
pub fn Plan.joins_rounds(self) -> Bool { @nonstop and @rounds() > 1 }

// Whether this asks for no more than the whole routine, once, at one tempo. `nonstop` isn't asked
// about, since it does nothing to one round.
pub fn Plan.is_plain(self) -> Bool {
  @rounds() == 1
    and @bars is none
    and @passes == 1
    and not @alternates
    and @count_in is none
    and not @clicks
}

// Passes are numbered from 0 here, and from 1 on the sheets.
pub fn Plan.mirrors(self, pass: Int) -> Bool { @alternates and pass % 2 == 1 }

// Why a plan doesn't fit a routine. The message names the option that's at fault.
pub data Refusal { message: Text }
