// Lays steps and phrases out on counts, expanding their repeats.
import ./counts { Beat, Count, Counted, max_counts }
import ./feet { Draft, Side }
import ./steps { Mistake, Part, Step, max_strikes }
import ./strikes { Foot, Move, Phrase, Source, Strike }

pub type Times = Int where 1 <= it <= max_counts

// A step with no foot has its foot inferred.
pub type Item = step(name: Text, parts: Step, foot: Foot?) | rest

// A phrase that's being put together. The routine itself is one with no name.
pub type Arrangement {
  pub readonly name: Text,
  pub readonly beats: Beat = 0,
  drafts: List<Draft> = [],
}

pub fn Arrangement.new(name: Str) -> Arrangement { Arrangement { name } }

fn too_long() -> Mistake {
  Mistake { message: "this goes past {max_counts.with_commas()} counts" }
}

fn shifted(count: Count, shift: Size) -> Count {
  later = count.later_by(shift) else fail too_long()
  if later.beat > max_counts { fail too_long() }
  later
}

// A rest takes a count. A hop's takeoff doesn't, since teachers only count what's heard.
fn Item.counts_needed(self) -> Int {
  claim result == counts_taken(self)

  match self {
    :step(_, parts, _) => parts.count(part => not part.move.is_takeoff())
    :rest => 1
  }
}

// Two feet can strike together, but only on one line, so that an overlap is never an accident.
fn Arrangement.check_follows(self, count: Count) {
  if @drafts.last() is some(last) and not last.count.is_before(count) {
    fail Mistake {
      message: "this starts on {count.spelling()}, but there's already a strike on {last.count.spelling()}",
    }
  }
}

fn Arrangement.push(edit self, take draft: Draft) {
  claim @beats == old @beats
  claim if succeeds { @laid() == (old self).laid() + [as_laid(old draft)] }

  if @drafts.size >= max_strikes { fail steps.too_many_strikes() }
  @drafts.push(draft)
}

fn side_in(step: [Part], at: Int, written: Foot?) -> Side {
  if written is some(own) { return :known(step[at].foot(own)) }
  if at == 0 { return :inferred }
  if step[at].is_other == step[at - 1].is_other { :same } else { :opposite }
}

// Gives each sound the next of the counts, of which there are just enough.
fn Arrangement.place(edit self, items: [Item], slots: [Count], leads: [Bool], line: Int) {
  claim @beats == old @beats
  claim if succeeds {
    @laid() == with_items((old self).laid(), items, slots.map(count => slot(count, 0)), leads)
  }

  spec line_slots = slots.map(count => slot(count, 0))
  var next = 0
  for index, item in items {
    invariant next == items[..index].sum(each => counts_taken(each))

    :step(name, parts, foot) = item else {
      next += 1
      continue
    }

    // A step is never cut, so all of it goes with its last strike.
    last = next + parts[..parts.size - 1].count(part => not part.move.is_takeoff())
    end = slots.get(last)
      else fail Mistake { message: "a hop needs a sound after it on its line, or a '!' to land it" }

    home = if leads[last] { end.beat + 1 } else { end.beat }

    spec before = @laid()
    spec first = next
    for at, part in parts {
      invariant next == first + sounds_in(parts[..at])
      invariant @laid() == before + step_laid(parts[..at], foot, line_slots, first, home)

      count = slots[next]
      source = Source { line, step: if at == 0 { name } else { "" }, lead: home - count.beat }
      @push(Draft { count, side: side_in(parts, at, foot), move: part.move, source })
      if not part.move.is_takeoff() { next += 1 }
    }
  }
}

// The last count that's been used can be numbered again, since a pickup falls there.
fn check_start(counted: Counted, last_used: Beat) {
  if counted.first_number < last_used {
    fail Mistake {
      message: "this goes back to {counted.first_number}, but the next unused count is {last_used + 1}",
    }
  }
}

// A first word with no number follows the last count used, but may have been meant as a pickup.
fn check_loose_opening(opening: Count, first_number: Beat) {
  if opening.beat + 1 < first_number {
    fail Mistake {
      message: "'{opening.syllable()}' could follow {opening.beat} or lead into {first_number}, so join it to its number, or give it its own line",
    }
  }
}

fn check_one_count_each(given: [Count], items: [Item]) {
  needed = items.sum(item => item.counts_needed())
  if needed != given.size {
    fail Mistake {
      message: "this line has {given.size.with_noun("count")}, but its steps take {needed}",
    }
  }
}

fn check_order(given: [Count]) {
  claim if succeeds {
    every j in 0..given.size {
      every i in 0..j { given[i].beat <= given[j].beat }
    }
  }

  for at in 1..given.size {
    if given[at].is_before(given[at - 1]) {
      fail Mistake {
        message: "the counts go back from {given[at - 1].spelling()} to {given[at].spelling()}",
      }
    }
  }
}

// Only a line's first mistake is reported, so the order of these checks matters. Where the line
// starts comes before what's in it, and counting back comes ahead of all else, as NOTES.md says.
fn check_line(counted: Counted, items: [Item], last_used: Beat) {
  check_start(counted, last_used)
  [opening, ..] = counted.counts else fail Mistake { message: "expected counts before the ':'" }
  check_loose_opening(opening, counted.first_number)
  check_one_count_each(counted.counts, items)
  check_order(counted.counts)
}

// Adds a line of steps. Each repeat moves on by as many beats as the line numbers.
pub fn Arrangement.add_steps(edit self, counted: Counted, items: [Item], times: Times, line: Int) {
  claim if succeeds {
    counted.counts.size == items.sum(item => counts_taken(item))
      and @laid() == with_repeats((old self).laid(), items, counted, times)
  }

  // No number goes back into the counts that were used before, even by rests, apart from the last.
  // Each is then used itself, so that no later line can go back past it.
  claim if succeeds {
    every count in counted.counts {
      if count.part == 0 { old @beats <= count.beat <= @beats }
    }
  }

  // Whatever comes before the line's first number is less than a count before it.
  claim if succeeds {
    every count in counted.counts { count.beat >= counted.first_number - 1 }
  }

  // The phrase lasts through the last count that it numbers.
  claim if succeeds {
    @beats == counted.first_number - 1 + times * span_of(counted)
  }

  check_line(counted, items, @beats)
  span = counted.last_number - counted.first_number + 1
  for repeat in 0..times {
    invariant @laid() == with_repeats((old self).laid(), items, counted, repeat)
    invariant if repeat > 0 { @beats == counted.first_number - 1 + repeat * span }

    shift = repeat * span
    slots = counted.counts.map(count => shifted(count, shift))
    prove slots.map(count => slot(count, 0)) == counted.counts.map(count => slot(count, shift))
    @check_follows(slots[0])
    @place(items, slots, counted.leads, line)
    @beats = Beat.of(counted.last_number + shift) else fail too_long()
  }
}

// Adds a phrase, with its count 1 on the next beat. It keeps its own feet.
pub fn Arrangement.add_phrase(edit self, phrase: Phrase, times: Times) {
  // Each repeat begins where the one before it ends, and a pickup goes before that.
  spec start = old @beats
  claim if succeeds {
    @beats == start + times * phrase.beats
      and @laid() == (old self).laid() + repeated(phrase, start, times)
  }

  for repeat in 0..times {
    invariant @beats == start + repeat * phrase.beats

    spec before = @laid()
    shift = @beats
    @beats = Beat.of(shift + phrase.beats) else fail too_long()
    for at, strike in phrase.strikes {
      invariant @laid() == before + phrase.strikes[..at].map(each => moved(each, shift))

      count = shifted(strike.count, shift)
      if at == 0 { @check_follows(count) }
      Strike { foot, move, source, is_mirrored, .. } = strike
      @push(Draft { count, side: :known(foot), move, source, is_mirrored })
    }
  }
}

// Returns the phrase, with its feet inferred, and its name on each strike that doesn't come from an
// inner one.
pub fn Arrangement.finish(self) -> Phrase {
  // Nothing else that's danced changes.
  spec danced = feet.infer(@drafts, is_phrase: not @name.is_empty())
  claim result.beats == @beats and result.strikes.size == danced.size
  claim every i in 0..danced.size {
    result.strikes[i] == Strike { ..danced[i], source: result.strikes[i].source }
  }

  // Whatever comes before count 1 goes with it.
  claim every i in 0..danced.size { result.strikes[i].home() == max(danced[i].home(), 1) }

  var phrase = Phrase {
    beats: @beats,
    strikes: feet.infer(@drafts, is_phrase: not @name.is_empty()),
  }

  for at, edit strike in phrase.strikes {
    strike.source.lead = max(strike.source.lead, 1 - strike.count.beat)
    if strike.source.phrase.is_empty() {
      strike.source.phrase = @name
      strike.source.begins_phrase = at == 0
    }
  }

  phrase
}

// The rest of this file says where the strikes should go.

// A count with no limit on its beat, and all of a strike that's danced, with the beat that it
// goes with.
spec data Slot { beat: Int, part: Int, parts: Int }
spec data Laid { slot: Slot, side: Side, move: Move, home: Int }

spec fn slot(count: Count, shift: Int) -> Slot {
  Slot { beat: count.beat + shift, part: count.part, parts: count.parts }
}

spec fn moved(strike: Strike, shift: Int) -> Laid {
  home = strike.home() + shift
  Laid { slot: slot(strike.count, shift), side: :known(strike.foot), move: strike.move, home }
}

spec fn as_laid(draft: Draft) -> Laid {
  home = draft.count.beat + draft.source.lead
  Laid { slot: slot(draft.count, 0), side: draft.side, move: draft.move, home }
}

spec fn Arrangement.laid(self) -> [Laid] { @drafts.map(draft => as_laid(draft)) }

// A phrase that's danced some times over, after the beat `start`.
spec fn repeated(phrase: Phrase, start: Int, times: Int) -> [Laid] {
  if times <= 0 { return [] }
  shift = start + (times - 1) * phrase.beats
  repeated(phrase, start, times - 1) + phrase.strikes.map(strike => moved(strike, shift))
}

spec fn sounds_in(parts: [Part]) -> Int {
  parts.count(part => part.move.kind != :hop or part.move.transfer != :nothing)
}

spec fn counts_taken(item: Item) -> Int {
  if item is :step(_, parts, _) { sounds_in(parts) } else { 1 }
}

// Each strike of a step skips one slot for every sound before it.
spec fn step_laid(parts: [Part], written: Foot?, slots: [Slot], first: Int, home: Int) -> [Laid] {
  last = parts.last() else return []
  earlier = parts[..parts.size - 1]
  count = slots.get(first + sounds_in(earlier)) else return []
  side: Side = match (written, earlier.last()) {
    (some(own), _) => :known(if last.is_other { own.other() } else { own })
    (none, none) => :inferred
    (none, some(before)) => if before.is_other == last.is_other { :same } else { :opposite }
  }

  step_laid(earlier, written, slots, first, home)
    + [Laid { slot: count, side, move: last.move, home }]
}

// A count goes with its own beat, or with the next if it leads into that.
spec fn home_of(slots: [Slot], leads: [Bool], at: Int) -> Int {
  count = slots.get(at) else return 0
  count.beat + if leads.get(at) == true { 1 } else { 0 }
}

spec fn with_items(done: [Laid], items: [Item], slots: [Slot], leads: [Bool]) -> [Laid] {
  last = items.last() else return done
  earlier = items[..items.size - 1]
  before = with_items(done, earlier, slots, leads)
  :step(_, parts, written) = last else return before
  first = earlier.sum(item => counts_taken(item))
  home = home_of(slots, leads, first + sounds_in(parts[..parts.size - 1]))
  before + step_laid(parts, written, slots, first, home)
}

spec fn span_of(counted: Counted) -> Int { counted.last_number - counted.first_number + 1 }

spec fn with_repeats(done: [Laid], items: [Item], counted: Counted, times: Int) -> [Laid] {
  if times <= 0 { return done }
  shift = (times - 1) * span_of(counted)
  slots = counted.counts.map(count => slot(count, shift))
  with_items(with_repeats(done, items, counted, times - 1), items, slots, counted.leads)
}
