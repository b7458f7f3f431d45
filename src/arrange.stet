// Lays steps and phrases out on counts, expanding their repeats.
import ./counts { Beat, Count, Counted, max_counts }
import ./steps { Footing, Mistake, Part, Step, max_strikes }
import ./strikes { Foot, Move, Phrase, Source, Strike }

pub type Times = Int where 1 <= it <= max_counts

// A step with no foot has its foot inferred.
pub type Item = step(name: Text, parts: Step, foot: Foot?) | rest

// A phrase that's being put together. The routine itself is one with no name.
pub type Arrangement {
  pub readonly name: Text,
  pub readonly phrase: Phrase = Phrase {},
  footing: Footing = Footing {},
}
  claim @footing == footing_after(@laid())

pub fn Arrangement.new(name: Str) -> Arrangement { Arrangement { name } }

fn too_long() -> Mistake {
  Mistake { message: "this goes past {max_counts.with_commas()} counts" }
}

fn spelling(count: Count) -> Text { "{count.beat}{count.syllable()}" }

// A rest takes a count. A hop's takeoff doesn't, since teachers only count what's heard.
fn Item.counts_needed(self) -> Int {
  claim result == counts_taken(self)

  match self {
    :step(_, parts, _) => parts.count(part => not part.move.is_takeoff())
    :rest => 1
  }
}

// Two feet can strike together, but only on one line, so that an overlap is never an accident.
fn Arrangement.check_follows(self, count: Count) {
  if @phrase.strikes.last() is some(last) and not last.count.is_before(count) {
    fail Mistake {
      message: "this starts on {spelling(count)}, but there's already a strike on {spelling(last.count)}",
    }
  }
}

fn Arrangement.push(edit self, take strike: Strike) {
  claim @phrase.beats == (old @phrase).beats
  claim if succeeds { @laid() == (old self).laid() + [moved(old strike, 0)] }

  if @phrase.strikes.size >= max_strikes { fail steps.too_many_strikes() }
  if not strike.move.is_takeoff() {
    for earlier in reverse @phrase.strikes {
      if earlier.count != strike.count { break }
      if earlier.foot == strike.foot and not earlier.move.is_takeoff() {
        fail Mistake {
          message: "the {strike.foot.name} foot has two sounds on {spelling(strike.count)}",
        }
      }
    }
  }

  @footing.advance(strike.foot, strike.move)
  @phrase.strikes.push(strike)
}

// Gives each sound the next of the counts, of which there are just enough.
fn Arrangement.place(edit self, items: [Item], slots: [Count], line: Int) {
  claim @phrase.beats == (old @phrase).beats
  claim if succeeds {
    @laid() == with_items((old self).laid(), items, slots.map(count => slot(count, 0)))
  }

  spec line_slots = slots.map(count => slot(count, 0))
  var next = 0
  for index, item in items {
    invariant next == items[..index].sum(each => counts_taken(each))

    :step(name, parts, foot) = item else {
      next += 1
      continue
    }

    own = foot else @footing.choose(parts)
    spec before = @laid()
    spec first = next
    for at, part in parts {
      invariant next == first + sounds_in(parts[..at])
      invariant @laid() == before + step_laid(parts[..at], own, line_slots, first)

      count = slots.get(next) else fail Mistake {
        message: "a hop needs a sound after it on its line, or a '!' to land it",
      }

      source = Source { line, step: if at == 0 { name } else { "" } }
      @push(Strike { count, foot: part.foot(own), move: part.move, source })
      if not part.move.is_takeoff() { next += 1 }
    }
  }
}

// Adds a line of steps. Each repeat moves on by as many beats as the line numbers.
pub fn Arrangement.add_steps(edit self, counted: Counted, items: [Item], times: Times, line: Int) {
  claim if succeeds {
    counted.counts.size == items.sum(item => counts_taken(item))
      and @laid() == with_repeats((old self).laid(), items, counted, times)
  }

  // The phrase lasts through the last count that it numbers.
  claim if succeeds and counted.first <= counted.last {
    @phrase.beats == max((old @phrase).beats, counted.first - 1 + times * span_of(counted))
  }

  needed = items.sum(item => item.counts_needed())
  [first, ..] = counted.counts else fail Mistake { message: "expected counts before the ':'" }
  if needed != counted.counts.size {
    given = counted.counts.size.with_noun("count")
    fail Mistake { message: "this line has {given}, but its steps take {needed}" }
  }

  var previous = first
  for count in counted.counts {
    if count.is_before(previous) {
      fail Mistake { message: "the counts go back from {spelling(previous)} to {spelling(count)}" }
    }

    previous = count
  }

  span = counted.last - counted.first + 1
  for repeat in 0..times {
    invariant @laid() == with_repeats((old self).laid(), items, counted, repeat)
    invariant if counted.first <= counted.last {
      @phrase.beats
        == if repeat == 0 {
          (old @phrase).beats
        } else {
          max((old @phrase).beats, counted.first - 1 + repeat * span)
        }
    }

    shift = repeat * span
    slots = counted.counts.map(count => count.later_by(shift) else fail too_long())
    prove slots.map(count => slot(count, 0)) == counted.counts.map(count => slot(count, shift))
    @check_follows(slots[0])
    @place(items, slots, line)
    @phrase.beats = max(@phrase.beats, Beat.of(counted.last + shift) else fail too_long())
  }
}

// Adds a phrase, with its count 1 on the next beat. It keeps its own feet.
pub fn Arrangement.add_phrase(edit self, phrase: Phrase, times: Times) {
  // Each repeat begins where the one before it ends, and a pickup goes before that.
  spec start = (old @phrase).beats
  claim if succeeds {
    @phrase.beats == start + times * phrase.beats
      and @laid() == (old self).laid() + repeated(phrase, start, times)
  }

  for repeat in 0..times {
    invariant @phrase.beats == start + repeat * phrase.beats

    spec before = @laid()
    shift = @phrase.beats
    @phrase.beats = Beat.of(shift + phrase.beats) else fail too_long()
    for at, strike in phrase.strikes {
      invariant @laid() == before + phrase.strikes[..at].map(each => moved(each, shift))

      count = strike.count.later_by(shift) else fail too_long()
      if at == 0 { @check_follows(count) }
      @push(Strike { ..strike, count })
    }
  }
}

// Returns the phrase, with its name on each strike that doesn't come from an inner one.
pub fn Arrangement.finish(take self) -> Phrase {
  // Nothing that's danced changes.
  spec laid = (old @phrase).strikes
  claim result.beats == (old @phrase).beats and result.strikes.size == laid.size
  claim every i in 0..laid.size {
    result.strikes[i] == Strike { ..laid[i], source: result.strikes[i].source }
  }

  var phrase = take @phrase
  for at, edit strike in phrase.strikes {
    if strike.source.phrase.is_empty() {
      strike.source.phrase = @name
      strike.source.begins_phrase = at == 0
    }
  }

  phrase
}

// The rest of this file says where the strikes should go.

// A count with no limit on its beat, and all of a strike that's danced.
spec data Slot { beat: Int, part: Int, parts: Int }
spec data Laid { slot: Slot, foot: Foot, move: Move }

spec fn slot(count: Count, shift: Int) -> Slot {
  Slot { beat: count.beat + shift, part: count.part, parts: count.parts }
}

spec fn moved(strike: Strike, shift: Int) -> Laid {
  Laid { slot: slot(strike.count, shift), foot: strike.foot, move: strike.move }
}

spec fn Arrangement.laid(self) -> [Laid] { @phrase.strikes.map(strike => moved(strike, 0)) }

// A phrase that's danced some times over, after the beat `start`.
spec fn repeated(phrase: Phrase, start: Int, times: Int) -> [Laid] {
  if times <= 0 { return [] }
  shift = start + (times - 1) * phrase.beats
  repeated(phrase, start, times - 1) + phrase.strikes.map(strike => moved(strike, shift))
}

spec fn sounds_in(parts: [Part]) -> Int {
  parts.count(part => part.move.kind != :hop or part.move.transfer != :nothing)
}

spec fn counts_taken(item: Item) -> Int {
  if item is :step(_, parts, _) { sounds_in(parts) } else { 1 }
}

spec fn footing_after(done: [Laid]) -> Footing {
  last = done.last() else return Footing {}
  var footing = footing_after(done[..done.size - 1])
  footing.advance(last.foot, last.move)
  footing
}

// Each strike of a step skips one slot for every sound before it.
spec fn step_laid(parts: [Part], own: Foot, slots: [Slot], first: Int) -> [Laid] {
  last = parts.last() else return []
  earlier = parts[..parts.size - 1]
  count = slots.get(first + sounds_in(earlier)) else return []
  foot = if last.is_other { own.other() } else { own }
  step_laid(earlier, own, slots, first) + [Laid { slot: count, foot, move: last.move }]
}

// A step's foot is the one that was written, or else it's chosen after all the strikes before it.
spec fn with_items(done: [Laid], items: [Item], slots: [Slot]) -> [Laid] {
  last = items.last() else return done
  earlier = items[..items.size - 1]
  before = with_items(done, earlier, slots)
  :step(_, parts, written) = last else return before
  own = written else footing_after(before).choose(parts)
  before + step_laid(parts, own, slots, earlier.sum(item => counts_taken(item)))
}

spec fn span_of(counted: Counted) -> Int { counted.last - counted.first + 1 }

spec fn with_repeats(done: [Laid], items: [Item], counted: Counted, times: Int) -> [Laid] {
  if times <= 0 { return done }
  shift = (times - 1) * span_of(counted)
  slots = counted.counts.map(count => slot(count, shift))
  with_items(with_repeats(done, items, counted, times - 1), items, slots)
}
