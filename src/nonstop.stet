// Checks that each round of a nonstop track can run straight into the next.
import ./loops { can_repeat, check_join, is_danced_with }
import ./plans { Passes, Refusal }
import ./sections { Section }
import ./strikes { Strike }
import ./timing { Swing }
import ./weight { Fault, Judged, Weight }

// Returns the next strike after a nonstop round that could land a hop, on that round's own counts.
// One that's past the last count that can be danced is too late for any.
fn landing_after(whole: [Judged], shown: Section, rounds: Passes, round: Int) -> Strike? {
  for next in round + 1..rounds {
    Judged { strike, .. } = whole.first_where(judged => {
      weight.is_landing(judged.strike.move) and is_danced_with(judged.strike, shown, rounds, next)
    }) else continue

    return Strike { ..strike, count: try strike.count.later_by((next - round) * shown.beats) }
  }

  none
}

fn changed_mark(strike: Strike, fault: Fault?, round: Int) -> Refusal {
  name = "the {strike.foot.name} foot's {strike.move.spelling()} (line {strike.source.line})"
  message = match fault {
    some(found) => "--nonstop would make {name} impossible in round {round + 1}: {found.reason}"
    none => "--nonstop would make {name} possible in round {round + 1}, though the sheet marks it"
  }

  Refusal { message }
}

// Nonstop rounds leave no time to return to the starting weight, so it's followed through them as
// through passes. One round's marks stand for them all, so each has to have those of `whole`.
// Twenty rounds can be too long to hold at once, so they're judged one at a time.
fn check_marks(whole: [Judged], shown: Section, rounds: Passes) {
  var carried = Weight.both
  for round in 0..rounds {
    danced = whole.filter(judged => is_danced_with(judged.strike, shown, rounds, round))
    var strikes = danced.map(judged => judged.strike)
    if landing_after(whole, shown, rounds, round) is some(landing) { strikes.push(landing) }
    timely = weight.timely_landings(strikes)
    for at, on_sheet in danced {
      Judged { strike, fault, weight_after } = weight.judge(carried, on_sheet.strike, timely[at])
      if shown.has(strike) and (fault is none) != (on_sheet.fault is none) {
        fail changed_mark(strike, fault, round)
      }

      carried = weight_after
    }
  }
}

pub fn check_rounds(whole: [Judged], shown: Section, rounds: Passes, swing: Swing) {
  spec dance = whole.filter(judged => shown.has(judged.strike))
  claim if succeeds {
    can_run_on(dance, shown.beats, Swing {}) and can_run_on(dance, shown.beats, swing)
  }

  first = whole.first_where(judged => shown.has(judged.strike)) else panic("there's a strike")
  last = whole.last_where(judged => shown.has(judged.strike)) else panic("there's a strike")
  prove dance.first() == first and dance.last() == last
  check_join(first.strike.count, last.strike.count, shown.beats, swing, "--nonstop", "round")
  check_marks(whole, shown, rounds)
}

// Whether a round's last strike is heard before the first of one that follows with no break.
pub spec fn can_run_on(dance: [Judged], beats: Int, swing: Swing) -> Bool {
  first = dance.first() else return true
  can_repeat(first.strike.count, dance[dance.size - 1].strike.count, beats, swing)
}
