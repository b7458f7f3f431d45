// Infers which foot makes each strike. That takes a whole phrase, since a hop only moves the weight
// if a later strike lands it.
import ./counts { Count }
import ./strikes { Foot, Move, Source, Strike }
import ./weight { Judged, Weight }

// A step with no written foot begins on an inferred one. Each of its other strikes is on the same
// foot as the strike before it, or on the opposite one.
pub type Side = known(Foot) | inferred | same | opposite

// A strike that has its count, but may not have its foot yet.
pub data Draft { count: Count, side: Side, move: Move, source: Source, is_mirrored: Bool = false }

fn Draft.on(self, foot: Foot) -> Strike {
  Strike { count: @count, foot, move: @move, source: @source, is_mirrored: @is_mirrored }
}

// When the weight is on both feet or neither, the foot that last took it counts as the standing
// one, so that feet alternate. At first the right foot is the free one.
data Footing { weight: Weight = :both, last_down: Foot = :left }

// A hop or a drop goes to the standing foot, and any other strike to the free foot.
fn Footing.choose(self, move: Move) -> Foot {
  // If both feet or neither could make the strike, it's the last one down that hops or drops.
  claim if @weight is :both | :air {
    (result == @last_down) == (move.kind is :hop | :heel_drop | :toe_drop)
  }

  standing = if @weight is :on(foot) { foot } else { @last_down }
  if move.kind.motion is :drop | :spring { standing } else { standing.other() }
}

fn Footing.advance(edit self, judged: Judged) {
  // An impossible strike has no say in the feet that come after it.
  claim if judged.fault is not none { self == old self } else { @weight == judged.weight_after }

  if judged.fault is not none { return }
  @weight = judged.weight_after
  if judged.strike.move.transfer != :nothing { @last_down = judged.strike.foot }
  if @weight is :on(standing) { @last_down = standing }
}

// Returns, for each strike, whether a hop there counts as landed. What follows a phrase isn't known
// yet, so a hop that's less than a count before its last strike has the benefit of the doubt.
fn landings(drafts: [Draft], is_phrase: Bool) -> List<Bool> {
  claim result.size == drafts.size
  claim every i in 0..drafts.size {
    result[i]
      == (weight.lands_in_time(drafts.map(draft => draft.on(:right)), i)
        or (is_phrase and is_in_last_count(drafts, drafts[i].count)))
  }

  // Whether a hop lands in time doesn't depend on the feet, so any will do.
  var lands = weight.timely_landings(drafts.map(draft => draft.on(:right)))
  for at, draft in drafts {
    if is_phrase and is_in_last_count(drafts, draft.count) { lands[at] = true }
  }

  lands
}

fn is_in_last_count(drafts: [Draft], count: Count) -> Bool {
  claim result
    == (drafts.last() is some(last)
      and (last.count.beat * last.count.parts + last.count.part) * count.parts
        < ((count.beat + 1) * count.parts + count.part) * last.count.parts)

  last = drafts.last() else return false
  next = count.later_by(1) else return true
  last.count.is_before(next)
}

// `is_phrase` is false for the routine itself, which nothing follows.
pub fn infer(drafts: [Draft], is_phrase: Bool) -> List<Strike> {
  claim is_drafted(result, drafts)
  claim is_inferred(result, drafts, landings(drafts, is_phrase))

  // No strike is marked on the sheet because the wrong foot was inferred for it. For a phrase,
  // that's when it's danced alone, and up to any hop that what follows it might land.
  claim every i in 0..drafts.size {
    if drafts[i].side == :inferred and not (is_phrase and has_open_hop(drafts, i)) {
      weight.follow(result)[i].fault is not some(:not_free | :no_weight)
    }
  }

  lands = landings(drafts, is_phrase)
  var dance = List<Strike>(), footing = Footing {}
  for at, draft in drafts {
    invariant is_drafted(dance, drafts[..at]) and is_inferred(dance, drafts[..at], lands)
    invariant footing == footing_after(dance, lands)

    strike = draft.on(match draft.side {
      :known(foot) => foot
      :inferred => footing.choose(draft.move)
      :same => dance[at - 1].foot
      :opposite => dance[at - 1].foot.other()
    })

    footing.advance(weight.judge(footing.weight, strike, lands[at]))
    dance.push(strike)
  }

  prove every i in 0..drafts.size {
    if not (is_phrase and has_open_hop(drafts, i)) {
      footing_after(dance[..i], lands).weight == weight.weight_before(weight.follow(dance), i)
    }
  } by {
    if not (is_phrase and has_open_hop(drafts, i)) {
      footing_is_the_sheets(dance, drafts, is_phrase, i)
    }
  }

  dance
}

// The rest of this file says what the feet should be.

// Whether the strikes are the drafts, with each written foot kept, and each step in one piece.
spec fn is_drafted(dance: [Strike], drafts: [Draft]) -> Bool {
  dance.size == drafts.size and every i in 0..dance.size {
    Strike { count, foot, move, source, is_mirrored } = dance[i]
    drafts[i] == Draft { count, side: drafts[i].side, move, source, is_mirrored }
      and match drafts[i].side {
        :known(written) => foot == written
        :inferred => true
        :same => i > 0 and foot == dance[i - 1].foot
        :opposite => i > 0 and foot != dance[i - 1].foot
      }
  }
}

spec fn footing_after(done: [Strike], lands: [Bool]) -> Footing {
  last = done.last() else return Footing {}
  var footing = footing_after(done[..done.size - 1], lands)
  footing.advance(weight.judge(footing.weight, last, lands.get(done.size - 1) == true))
  footing
}

// Whether each inferred foot was chosen after all the strikes before it.
spec fn is_inferred(dance: [Strike], drafts: [Draft], lands: [Bool]) -> Bool {
  dance.size == drafts.size and every i in 0..dance.size {
    if drafts[i].side == :inferred {
      dance[i].foot == footing_after(dance[..i], lands).choose(dance[i].move)
    }
  }
}

// Whether there's a hop before the strike `at` that something after the last strike could land.
spec fn has_open_hop(drafts: [Draft], at: Int) -> Bool {
  any i in 0..drafts.size {
    i < at and drafts[i].move.is_takeoff() and is_in_last_count(drafts, drafts[i].count)
  }
}

proof fn footing_is_the_sheets(dance: [Strike], drafts: [Draft], is_phrase: Bool, at: Int) {
  require is_drafted(dance, drafts), 0 <= at < dance.size
  require not (is_phrase and has_open_hop(drafts, at))
  claim footing_after(dance[..at], landings(drafts, is_phrase)).weight
    == weight.weight_before(weight.follow(dance), at)

  if at > 0 {
    footing_is_the_sheets(dance, drafts, is_phrase, at - 1)
    weight.landing_ignores_feet(dance, drafts.map(draft => draft.on(:right)), at - 1)
  }
}
