// Infers which foot makes each strike. That takes a whole phrase, since a hop only moves the weight
// if a later strike lands it.
import ./counts { Count }
import ./strikes { Foot, Move, Source, Strike }
import ./weight { Judged, Weight }

// A step with no written foot begins on an inferred one. Each of its other strikes is on the same
// foot as the strike before it, or on the opposite one.
pub type Side = known(Foot) | inferred | same | opposite

// A strike that has its count, but may not have its foot yet.
pub data Draft { count: Count, side: Side, move: Move, source: Source, is_mirrored: Bool = false }

fn Draft.on(self, foot: Foot) -> Strike {
  Strike { count: @count, foot, move: @move, source: @source, is_mirrored: @is_mirrored }
}

// When the weight is on both feet or neither, the foot that last took it counts as the standing
// one, so that feet alternate. At first the right foot is the free one.
data Footing { weight: Weight = :both, last_down: Foot = :left }

// A hop or a drop goes to the standing foot, and any other strike to the free foot.
fn Footing.choose(self, move: Move) -> Foot {
  // If both feet or neither could make the strike, it's the last one down that hops or drops.
  claim if @weight is :both | :air {
    (result == @last_down) == (move.kind is :hop | :heel_drop | :toe_drop)
  }

  standing = if @weight is :on(foot) { foot } else { @last_down }
  if move.kind.motion is :drop | :spring { standing } else { standing.other() }
}

fn Footing.advance(edit self, judged: Judged) {
  // An impossible strike has no say in the feet that come after it.
  claim if judged.fault is not none { self == old self } else { @weight == judged.weight_after }

  if judged.fault is not none { return }
  @weight = judged.weight_after
  if judged.strike.move.transfer != :nothing { @last_down = judged.strike.foot }
  if @weight is :on(standing) { @last_down = standing }
}

// Returns, for each strike, whether a hop there counts as landed. What follows a phrase isn't known
// yet, so a hop that's less than a count before its last strike has the benefit of the doubt.
fn landings(drafts: [Draft], is_phrase: Bool) -> List<Bool> {
  // Whether a hop lands in time doesn't depend on the feet, so any will do.
  var lands = weight.timely_landings(drafts.map(draft => draft.on(:right)))
  for at, draft in drafts {
    if is_phrase and is_in_last_count(drafts, draft.count) { lands[at] = true }
  }

  lands
}

fn is_in_last_count(drafts: [Draft], count: Count) -> Bool {
  last = drafts.last() else return false
  next = count.later_by(1) else return true
  last.count.is_before(next)
}

// `is_phrase` is false for the routine itself, which nothing follows.
pub fn infer(drafts: [Draft], is_phrase: Bool) -> List<Strike> {
  lands = landings(drafts, is_phrase)
  var dance = List<Strike>(), footing = Footing {}
  for at, draft in drafts {
    strike = draft.on(match draft.side {
      :known(foot) => foot
      :inferred => footing.choose(draft.move)
      :same => dance[at - 1].foot
      :opposite => dance[at - 1].foot.other()
    })

    footing.advance(weight.judge(footing.weight, strike, lands[at]))
    dance.push(strike)
  }

  dance
}
