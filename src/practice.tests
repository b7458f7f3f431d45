fn track_of(text: Str, plan: Plan) -> Track { Track.of(routine.parse(text), plan) }

fn bar(number: Int) -> Plan { Plan { bars: Bars { first: number, last: number } } }

// Each strike's count and foot, with its fault if it has one.
fn danced(track: Track) -> Text {
  track.dance
    .map(judged => {
      fault = if judged.fault is some(found) { ":{found.name}" } else { "" }
      "{judged.strike.count.spelling()}{judged.strike.foot.letter}{fault}"
    })
    .join(" ")
}

test "weight carries into the bars" {
  track = track_of("counts 2\nroutine\n1 3: ball! R brush", bar(2))
  expect track.starting_weight == :on(:right) and danced(track) == "3R:not_free"
}

test "a hop can be landed across either edge of the bars" {
  text = "counts 2\nroutine\n1 2&: ball! rest hop spank\n3: ball!"
  expect danced(track_of(text, bar(1))) == "1R 2&R 2&L"
  expect track_of(text, bar(2)).starting_weight == :air
}

test "a strike between a pickup and its count stays in its own bar" {
  text = "counts 2\nphrase up\n&: toe\nroutine\n1 2: stamp! rest\nmirror up\na: heel\n3: ball!"
  expect danced(track_of(text, bar(1))) == "1R 2aL"
  expect danced(track_of(text, bar(2))) == "2&L 3L"
}

test "the whole routine has a last pickup that no bar takes" {
  text = "counts 2\nphrase up\n&: toe\nroutine\n1 2: stamp! rest\nmirror up"
  expect danced(track_of(text, Plan {})) == "1R 2&L" and danced(track_of(text, bar(1))) == "1R"
}
