// Checks that each round of a nonstop track can run straight into the next. Throughout, `whole` is
// the whole routine, with one round's passes in place of the section.
import ./loops { can_repeat, check_join, is_within }
import ./plans { Plan, Refusal }
import ./sections { Section }
import ./strikes { Strike }
import ./timing { Swing }
import ./weight { Fault, Judged, Weight }

fn is_in_round(strike: Strike, section: Section, plan: Plan, round: Int) -> Bool {
  section.place_of(strike, plan.passes).is_danced(round, plan.rounds())
}

// Returns the next strike after a round that could land a hop, on that round's own counts. One
// that's past the last count that can be danced is too late for any.
fn landing_after(whole: [Judged], section: Section, plan: Plan, round: Int) -> Strike? {
  beats = section.span(plan.passes).beats
  for next in round + 1..plan.rounds() {
    Judged { strike, .. } = whole.first_where(judged => {
      weight.is_landing(judged.strike.move) and is_in_round(judged.strike, section, plan, next)
    }) else continue

    return Strike { ..strike, count: try strike.count.later_by((next - round) * beats) }
  }

  none
}

fn changed_mark(strike: Strike, fault: Fault?, round: Int) -> Refusal {
  name = "the {strike.foot.name} foot's {strike.move.spelling()} (line {strike.source.line})"
  message = match fault {
    some(found) => "--nonstop would make {name} impossible in round {round + 1}: {found.reason}"
    none => "--nonstop would make {name} possible in round {round + 1}, though the sheet marks it"
  }

  Refusal { message }
}

// Nonstop rounds leave no time to return to the starting weight, so it's followed through them as
// through passes. One round's marks stand for them all, so each has to have those of `whole`.
// Twenty rounds can be too long to hold at once, so they're judged one at a time.
fn check_marks(whole: [Judged], section: Section, plan: Plan) {
  var carried = Weight.both
  for round in 0..plan.rounds() {
    danced = whole.filter(judged => is_in_round(judged.strike, section, plan, round))
    var strikes = danced.map(judged => judged.strike)
    if landing_after(whole, section, plan, round) is some(landing) { strikes.push(landing) }
    timely = weight.timely_landings(strikes)
    for at, on_sheet in danced {
      Judged { strike, fault, weight_after } = weight.judge(carried, on_sheet.strike, timely[at])
      if section.shows(strike, plan.passes) and (fault is none) != (on_sheet.fault is none) {
        fail changed_mark(strike, fault, round)
      }

      carried = weight_after
    }
  }
}

pub fn check_rounds(whole: [Judged], section: Section, plan: Plan, swing: Swing) {
  spec dance = whole.filter(judged => is_within(judged.strike, section, plan.passes))
  claim if succeeds {
    beats = plan.passes * section.beats
    can_run_on(dance, beats, Swing {}) and can_run_on(dance, beats, swing)
  }

  first = whole.first_where(judged => section.shows(judged.strike, plan.passes))
    else panic("there's a strike")
  last = whole.last_where(judged => section.shows(judged.strike, plan.passes))
    else panic("there's a strike")
  prove dance.first() == first and dance.last() == last
  round = section.span(plan.passes)
  check_join(first.strike.count, last.strike.count, round.beats, swing, "--nonstop", "round")
  check_marks(whole, section, plan)
}

// Whether a round's last strike is heard before the first of one that follows with no break.
pub spec fn can_run_on(dance: [Judged], beats: Int, swing: Swing) -> Bool {
  first = dance.first() else return true
  can_repeat(first.strike.count, dance[dance.size - 1].strike.count, beats, swing)
}
