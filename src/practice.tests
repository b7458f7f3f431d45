fn track_of(text: Str, plan: Plan) -> Track { Track.of(routine.parse(text), plan) }

fn bar(number: Int) -> Plan { Plan { bars: Bars { first: number, last: number } } }

// Each strike's count and foot, with its fault if it has one.
fn danced(track: Track) -> Text {
  track.dance
    .map(judged => {
      fault = if judged.fault is some(found) { ":{found.name}" } else { "" }
      "{judged.strike.count.spelling()}{judged.strike.foot.letter}{fault}"
    })
    .join(" ")
}

test "weight carries into the bars" {
  track = track_of("counts 2\nroutine\n1 3: ball! R brush", bar(2))
  expect track.starting_weight == :on(:right) and danced(track) == "3R:not_free"
}

test "a hop can be landed across either edge of the bars" {
  text = "counts 2\nroutine\n1 2&: ball! rest hop spank\n3: ball!"
  expect danced(track_of(text, bar(1))) == "1R 2&R 2&L"
  expect track_of(text, bar(2)).starting_weight == :air
}

test "a strike between a pickup and its count stays in its own bar" {
  text = "counts 2\nphrase up\n&: toe\nroutine\n1 2: stamp! rest\nmirror up\na: heel\n3: ball!"
  expect danced(track_of(text, bar(1))) == "1R 2aL"
  expect danced(track_of(text, bar(2))) == "2&L 3L"
}

test "the whole routine has a last pickup that no bar takes" {
  text = "counts 2\nphrase up\n&: toe\nroutine\n1 2: stamp! rest\nmirror up"
  expect danced(track_of(text, Plan {})) == "1R 2&L" and danced(track_of(text, bar(1))) == "1R"
}

test "a hop is landed by the next pass, and the last pass's by the rest of the routine" {
  plan = Plan { ..bar(1), passes: 2, alternates: true }
  expect danced(track_of("counts 2\nroutine\n1 2&: ball! rest hop spank\n4: ball!", plan))
    == "1R 2&R 2&L 3L 4&L:no_landing 4&R"
  expect danced(track_of("counts 2\nroutine\n2&: ball! hop spank\n3: ball!", plan))
    == "2R 2&R:no_landing 2&L 4L 4&L 4&R"
}

test "a round can have a million counts, but no more" {
  plan = Plan { passes: 100 }
  expect track_of("routine\n10000: toe", plan).all_passes().beats == 1_000_000
  expect track_of("routine\n10001: toe", plan) fails Refusal {
    message: "--loop 100 makes more than 1,000,000 counts",
  }
}

test "a round can't have more than a million strikes" {
  expect track_of("routine\n1&: toe toe x5001", Plan { passes: 100 }) fails Refusal {
    message: "--loop 100 makes more than 1,000,000 strikes",
  }
}

test "bars can be looped however long the rest of the routine is" {
  text = "counts 2\nroutine\n1 2: ball! hop spank\n999999 1000000: ball! hop spank"
  expect danced(track_of(text, Plan { ..bar(500_000), passes: 2, alternates: true }))
    == "999999L 1000000L 1000000R 1000001R 1000002R:no_landing 1000002L"
  expect track_of(text, Plan { bars: Bars { first: 1, last: 5000 }, passes: 100 }).dance.size == 300
}
