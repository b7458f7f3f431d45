// Follows the dancer's weight through a routine, and finds the strikes that can't be made.
import ./counts { Count }
import ./strikes { Foot, Move, Strike }

pub type Weight = on(Foot) | both | air

pub table Fault | reason: Str {
  not_free      | "it bears all the weight"
  no_weight     | "the weight is on the other foot"
  airborne      | "both feet are in the air"
  no_landing    | "nothing lands it within a count"
}

// A strike that has a fault isn't danced, so it leaves the weight where it was.
pub data Judged { strike: Strike, fault: Fault?, weight_after: Weight }

pub fn Weight.refusal(self, foot: Foot, move: Move) -> Fault? {
  match move.kind.motion {
    :sweep | :tap => if self == :on(foot) { :not_free } else { none }
    :drop | :spring => match self {
      :on(standing) => if standing == foot { none } else { :no_weight }
      :both => none
      :air => :airborne
    }
  }
}

// Returns where the weight is after a strike that wasn't refused.
pub fn Weight.after(self, foot: Foot, move: Move) -> Weight {
  match move.transfer {
    :whole => :on(foot)
    :half => if self == :air { :on(foot) } else { :both }
    :nothing => match move.kind.motion {
      :spring => :air
      :drop => self
      // To lift one of two standing feet, the dancer shifts onto the other.
      :sweep | :tap => if self == :both { :on(foot.other()) } else { self }
    }
  }
}

pub fn is_landing(move: Move) -> Bool { move.kind.motion == :tap and move.transfer != :nothing }

// Returns, for each strike, whether a later one that could land a hop comes within a count of it.
pub fn timely_landings(routine: [Strike]) -> List<Bool> {
  claim result.size == routine.size
  claim every i in 0..routine.size { result[i] == lands_in_time(routine, i) }

  var timely = List.filled(routine.size, false), next_landing: Count? = none
  for at, strike in reverse routine {
    invariant next_landing == routine.get(landing_from(routine, at))?.count

    if next_landing is some(landing) {
      timely[at] = not (strike.count.later_by(1) is some(latest) and latest.is_before(landing))
    }

    if is_landing(strike.move) { next_landing = strike.count }
  }

  timely
}

// `is_timely` says whether a hop here would land in time.
pub fn judge(weight: Weight, strike: Strike, is_timely: Bool) -> Judged {
  fault: Fault? = weight.refusal(strike.foot, strike.move)
    else if strike.move.is_takeoff() and not is_timely { :no_landing } else { none }
  weight_after = if fault is none { weight.after(strike.foot, strike.move) } else { weight }
  Judged { strike, fault, weight_after }
}

// The dancer begins on both feet.
pub fn follow(routine: [Strike]) -> List<Judged> {
  claim result.size == routine.size
  claim every i in 0..routine.size { result[i].strike == routine[i] }
  claim is_followed(result)

  // A hop that the weight allows is refused just when it doesn't land in time.
  claim every i in 0..routine.size {
    strike = routine[i]
    (result[i].fault == :no_landing)
      == (strike.move.is_takeoff()
        and weight_before(result, i).refusal(strike.foot, strike.move) is none
        and not lands_in_time(routine, i))
  }

  timely = timely_landings(routine)
  var judged = List<Judged>(), weight = Weight.both
  for at, strike in routine {
    invariant judged.size == at and weight == weight_before(judged, at)

    next = judge(weight, strike, timely[at])
    weight = next.weight_after
    judged.push(next)
  }

  judged
}

pub spec fn weight_before(judged: [Judged], at: Int) -> Weight {
  if 0 < at <= judged.size { judged[at - 1].weight_after } else { :both }
}

spec fn is_followed(judged: [Judged]) -> Bool {
  every i in 0..judged.size { is_judged_from(weight_before(judged, i), judged[i]) }
}

spec fn is_judged_from(weight: Weight, judged: Judged) -> Bool {
  strike = judged.strike
  refusal = weight.refusal(strike.foot, strike.move)
  match judged.fault {
    none => refusal is none and judged.weight_after == weight.after(strike.foot, strike.move)
    some(fault) => judged.weight_after == weight
      and (refusal == fault or (fault == :no_landing and strike.move.is_takeoff()))
  }
}

// The rest of this file states the rules in terms of the strikes alone, so that they don't rest on
// `refusal`, `after` and `is_landing` being right.

spec fn steps_down(move: Move) -> Bool {
  move.kind is :toe | :ball | :heel | :stamp and move.transfer != :nothing
}

// Returns the position of the first strike from `from` on that steps down, or else the list's size.
spec fn landing_from(routine: [Strike], from: Int) -> Int {
  decreases routine.size - from
  claim if from <= routine.size { from <= result <= routine.size }
  claim if 0 <= from and result < routine.size { steps_down(routine[result].move) }
  claim if 0 <= from {
    every i in from..result { not steps_down(routine[i].move) }
  }

  if not (0 <= from < routine.size) { return routine.size }
  if steps_down(routine[from].move) { from } else { landing_from(routine, from + 1) }
}

// Whether `late - early <= 1`, in exact fractions of a beat.
spec fn is_within_a_count(early: Count, late: Count) -> Bool {
  (late.beat * late.parts + late.part) * early.parts
    <= ((early.beat + 1) * early.parts + early.part) * late.parts
}

pub spec fn lands_in_time(routine: [Strike], hop: Int) -> Bool {
  landing = landing_from(routine, hop + 1)
  0 <= hop < landing < routine.size
    and is_within_a_count(routine[hop].count, routine[landing].count)
}

pub proof fn landing_ignores_feet(first: [Strike], second: [Strike], hop: Int) {
  require first.size == second.size, 0 <= hop < first.size
  require every i in 0..first.size {
    first[i].count == second[i].count and first[i].move == second[i].move
  }

  claim lands_in_time(first, hop) == lands_in_time(second, hop)
}

spec fn is_brush(strike: Strike) -> Bool { strike.move.kind is :brush | :spank | :scuff }
spec fn pushes_on_floor(move: Move) -> Bool { move.kind is :hop | :heel_drop | :toe_drop }
spec fn leaves_floor(move: Move) -> Bool { move.kind == :hop and move.transfer == :nothing }

// Whether a foot has any weight on it just before the strike `at`. Both do at first.
spec fn has_weight(dance: [Judged], at: Int, foot: Foot) -> Bool {
  if not (0 < at <= dance.size) { return true }
  had = has_weight(dance, at - 1, foot)
  Judged { strike, fault, .. } = dance[at - 1]
  if fault is not none { return had }
  if leaves_floor(strike.move) { return false }
  if strike.foot != foot { return had and strike.move.transfer != :whole }
  strike.move.transfer != :nothing or pushes_on_floor(strike.move)
}

spec fn bears_all(dance: [Judged], at: Int, foot: Foot) -> Bool {
  has_weight(dance, at, foot) and not has_weight(dance, at, foot.other())
}

// The three ways that a foot comes to bear all the weight: it takes it with a `!`, it lands a hop
// with a `+`, or the other foot lifts from a stance on both.
spec fn comes_to_bear_all(dance: [Judged], at: Int, foot: Foot) -> Bool {
  Judged { strike, fault, .. } = dance[at]
  is_in_air = not has_weight(dance, at, :left) and not has_weight(dance, at, :right)
  is_on_both = has_weight(dance, at, :left) and has_weight(dance, at, :right)
  fault is none and match strike.move.transfer {
    :whole => strike.foot == foot
    :half => strike.foot == foot and is_in_air
    :nothing => strike.foot != foot and is_on_both and not pushes_on_floor(strike.move)
  }
}

// A foot is freed by a hop into the air, or by a transfer onto the other foot.
spec fn frees(judged: Judged, foot: Foot) -> Bool {
  move = judged.strike.move
  judged.fault is none
    and if move.transfer == :nothing { move.kind == :hop } else { judged.strike.foot != foot }
}

proof fn weight_is_tracked(dance: [Judged], at: Int) {
  require is_followed(dance), 0 <= at <= dance.size
  claim every foot: Foot {
    has_weight(dance, at, foot)
      == (weight_before(dance, at) == :both or weight_before(dance, at) == :on(foot))
  }

  if at > 0 { weight_is_tracked(dance, at - 1) }
}

proof fn weight_stays(dance: [Judged], foot: Foot, took: Int, at: Int) {
  require is_followed(dance), 0 <= took < at <= dance.size, comes_to_bear_all(dance, took, foot)
  require every i in took + 1..at { not frees(dance[i], foot) }
  claim dance[at - 1].weight_after == :on(foot)

  weight_is_tracked(dance, took)
  if at > took + 1 { weight_stays(dance, foot, took, at - 1) }
}

pub proof fn a_standing_foot_never_brushes(routine: [Strike], took: Int, at: Int) {
  require 0 <= took < at < routine.size, is_brush(routine[at])
  require comes_to_bear_all(follow(routine), took, routine[at].foot)
  require every i in took + 1..at { not frees(follow(routine)[i], routine[at].foot) }
  claim follow(routine)[at].fault == :not_free

  weight_stays(follow(routine), routine[at].foot, took, at)
}

// This rules out meeting the rule above by refusing every brush.
pub proof fn the_free_foot_may_brush(routine: [Strike], took: Int, at: Int) {
  require 0 <= took < at < routine.size, is_brush(routine[at])
  require comes_to_bear_all(follow(routine), took, routine[at].foot.other())
  require every i in took + 1..at { not frees(follow(routine)[i], routine[at].foot.other()) }
  claim follow(routine)[at].fault is none

  weight_stays(follow(routine), routine[at].foot.other(), took, at)
}

// So the two rules above miss no standing foot.
pub proof fn there_is_no_fourth_way(routine: [Strike], at: Int, foot: Foot) {
  require 0 <= at < routine.size
  require not bears_all(follow(routine), at, foot), bears_all(follow(routine), at + 1, foot)
  claim comes_to_bear_all(follow(routine), at, foot)

  weight_is_tracked(follow(routine), at)
}

// README.md's table of strikes: a hop or a drop needs weight on its foot, any other strike needs a
// free foot, and a hop into the air has to land in time.
pub proof fn just_the_impossible_are_refused(routine: [Strike], at: Int) {
  require 0 <= at < routine.size

  spec dance = follow(routine)
  spec strike = routine[at]
  claim (dance[at].fault is none)
    == if pushes_on_floor(strike.move) {
      has_weight(dance, at, strike.foot)
        and (not leaves_floor(strike.move) or lands_in_time(routine, at))
    } else {
      not bears_all(dance, at, strike.foot)
    }

  weight_is_tracked(dance, at)
}

proof fn stays_in_air(routine: [Strike], hop: Int, at: Int) {
  require 0 <= hop < at <= landing_from(routine, hop + 1), hop < routine.size
  require follow(routine)[hop].weight_after == :air
  claim follow(routine)[at - 1].weight_after == :air

  if at > hop + 1 { stays_in_air(routine, hop, at - 1) }
}

// The harm that a hop could do is to free both feet for good, so that anything goes.
pub proof fn nobody_hangs_in_the_air(routine: [Strike], hop: Int) {
  require 0 <= hop < routine.size

  spec dance = follow(routine)

  require weight_before(dance, hop) != :air, dance[hop].weight_after == :air

  claim any at in hop + 1..routine.size {
    dance[at].fault is none
      and dance[at].weight_after == :on(routine[at].foot)
      and is_within_a_count(routine[hop].count, routine[at].count)
  }

  stays_in_air(routine, hop, landing_from(routine, hop + 1))
}
