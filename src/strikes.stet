// The basic strikes that steps are made of, and phrases of them, which can be mirrored.
import ./counts { Count }

pub table Foot | letter: Str {
  left         | "L"
  right        | "R"
}

pub fn Foot.other(self) -> Foot {
  claim result != self

  match self {
    :left => :right
    :right => :left
  }
}

// How a foot meets the floor, which decides what it needs of the dancer's weight.
pub type Motion =
  | sweep   // it swings through, and leaves the floor again
  | tap     // it comes down from the air
  | drop    // it's on the floor already, and lowers its heel or its toe
  | spring  // it pushes the dancer off the floor

pub table Kind | motion: Motion | word: Str {
  brush        | :sweep         | "brush"
  spank        | :sweep         | "spank"
  scuff        | :sweep         | "scuff"
  toe          | :tap           | "toe"
  ball         | :tap           | "ball"
  heel         | :tap           | "heel"
  stamp        | :tap           | "stamp"
  heel_drop    | :drop          | "heel-drop"
  toe_drop     | :drop          | "toe-drop"
  hop          | :spring        | "hop"
}

// How much of the dancer's weight a strike takes onto its foot.
pub table Transfer | mark: Str {
  nothing          | ""
  half             | "+"
  whole            | "!"
}

pub table can_transfer(motion: Motion, transfer: Transfer) -> Bool {
  _                | :nothing => true
  :tap             | _        => true
  :drop or :spring | :whole   => true
  _                | _        => false
}

pub data Move { kind: Kind, transfer: Transfer = :nothing }
  where can_transfer(kind.motion, transfer)

// A hop that takes no weight only leaves the floor. It's silent, and a later strike lands it.
pub fn Move.is_takeoff(self) -> Bool { @kind == :hop and @transfer == :nothing }

pub fn Move.spelling(self) -> Text { "{@kind.word}{@transfer.mark}" }

// Where a strike was written, for the count sheet and for choosing bars.
pub data Source {
  line: Int = 0,
  step: Text = "",    // This is empty unless the strike begins a step.
  phrase: Text = "",  // This is the innermost one, or empty for the routine's own lines.
  begins_phrase: Bool = false,
  lead: Size = 0,  // A pickup goes with the beat that's this many after its own.
}

pub data Strike {
  count: Count,
  foot: Foot,
  move: Move,
  source: Source = Source {},
  is_mirrored: Bool = false,
}

// Returns the beat that a strike goes with when bars are chosen.
pub fn Strike.home(self) -> Int { @count.beat + @source.lead }

// A phrase has been fully expanded: every strike has its count and its foot.
pub data Phrase { beats: counts.Beat = 0, strikes: List<Strike> = [] }

pub fn Strike.mirrored(self) -> Strike {
  Strike { ..self, foot: @foot.other(), is_mirrored: not @is_mirrored }
}

pub fn Phrase.mirrored(self) -> Phrase {
  // The other foot makes every strike, and nothing else that's danced changes.
  claim result.beats == @beats and result.strikes.size == @strikes.size
  claim every i in 0..@strikes.size {
    result.strikes[i].foot != @strikes[i].foot
      and result.strikes[i].count == @strikes[i].count
      and result.strikes[i].move == @strikes[i].move
  }

  Phrase { beats: @beats, strikes: @strikes.map(strike => strike.mirrored()) }
}

pub proof fn mirroring_twice_restores(phrase: Phrase) {
  claim phrase.mirrored().mirrored() == phrase
}
