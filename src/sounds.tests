fn energy(samples: [F64]) -> F64 { samples.sum(sample => sample * sample) }

// The share of a sound's energy that's in its quick changes, which rises with its pitch.
fn brightness(kind: Kind) -> F64 {
  sound = of_move(Move { kind }, 0)
  var changes = List<F64>()
  for at in 1..length { changes.push(sound[at] - sound[at - 1]) }
  energy(changes) / energy(sound)
}

fn tail_share(kind: Kind) -> F64 {
  sound = of_move(Move { kind }, 0)
  energy(sound[441..]) / energy(sound)
}

test "every sound starts at once, and dies away" {
  sound = of_move(Move { kind: each(Kind.all) }, each(0, 1))
  expect sound[0] > 0.1
  expect sound.last_items(100).all(sample => sample.abs() < 0.0001)
}

test "a toe is brighter than a heel, and a brush lingers" {
  expect brightness(:toe) > 4.0 * brightness(:heel)
  expect tail_share(:brush) > 1.5 * tail_share(:toe)
}

test "a strike that takes weight is heavier" {
  expect energy(of_move(Move { kind: :ball, transfer: :whole }, 0))
    > 1.2 * energy(of_move(Move { kind: :ball }, 0))
}

fn sign_changes(samples: [F64]) -> Int {
  List.filled_by(samples.size - 1, at => samples[at] * samples[at + 1]).count(each => each < 0.0)
}

test "a click starts at once, is one steady note, and is an octave higher on count 1" {
  is_high = each(false, true)
  tone = click(is_high)
  expect tone[0] > 0.1 and tone[tone.size - 1].abs() < 0.001
  expect sign_changes(tone) == if is_high { 88 } else { 44 }
}
