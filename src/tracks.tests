// Makes tracks for the tests.
import ./plans { Plan, Tempos }
import ./practice { Track }
import ./routine
import ./timing { Tempo }

pub fn track_of(text: Str, plan: Plan = Plan {}) -> Track { Track.of(routine.parse(text), plan) }

pub fn nonstop_at(tempos: [Tempo], plan: Plan = Plan {}) -> Plan {
  Plan { ..plan, tempos: Tempos { list: copy tempos }, nonstop: true }
}
