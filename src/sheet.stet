// The count sheet, as text.
import printf
import unicode
import ./counts { Count }
import ./practice { Track }
import ./routine { BarSize }
import ./sections { bar_of, number_of }
import ./strikes { Kind, Strike }
import ./weight { Judged, Weight }

pub fn spoken(count: Count, size: BarSize) -> Text {
  "{number_of(count.beat, size)}{count.syllable()}"
}

pub fn subtitle(track: Track) -> Text {
  swing = track.routine.timing.swing
  feel = if swing.is_straight() { "straight" } else { "swing {swing.before}:{swing.after}" }
  tempos = track.tempos().list.map(tempo => "{tempo}").join(", ")
  nonstop = if track.plan.joins_rounds() { ", nonstop" } else { "" }
  "{track.all_passes().beats.with_noun("count")} at {tempos} a minute, {feel}{nonstop}"
}

// Returns the line that follows the subtitle, if bars were chosen.
pub fn bars_line(track: Track) -> Text? {
  bars = try track.plan.bars
  noun = if bars.first == bars.last { "bar" } else { "bars" }
  "{noun} {bars}, starting weight {weight_word(track.starting_weight)}"
}

// Returns the name of the phrase that begins or resumes at a strike, if one does.
pub fn heading(track: Track, at: Int) -> Text? {
  dance = track.dance
  strike = dance[at].strike
  name = strike.source.phrase
  if name.is_empty() { return none }
  if not track.begins_pass(at)
      and not strike.source.begins_phrase
      and dance[at - 1].strike.source.phrase == name {
    return none
  }

  if strike.is_mirrored { "mirror {name}" } else { name }
}

table verb(kind: Kind) -> Str {
  :brush     => "brush"
  :spank     => "spank"
  :scuff     => "scuff"
  :toe       => "tap its toe"
  :ball      => "step"
  :heel      => "dig its heel"
  :stamp     => "stamp"
  :heel_drop => "drop its heel"
  :toe_drop  => "drop its toe"
  :hop       => "hop"
}

// Says why a strike can't be made, or returns none if it can.
pub fn complaint(judged: Judged) -> Text? {
  claim (result is none) == (judged.fault is none)

  fault = try judged.fault
  Strike { foot, move, source, .. } = judged.strike
  "the {foot.name} foot can't {verb(move.kind)}: {fault.reason} (line {source.line})"
}

pub fn count_faults(dance: [Judged]) -> Int {
  claim (result == 0) == every judged in dance { judged.fault is none }

  dance.count(judged => judged.fault is not none)
}

pub fn verdict(dance: [Judged]) -> Text {
  claim (result == "Every strike can be danced.") == every judged in dance { judged.fault is none }

  faults = count_faults(dance)
  if faults == 0 {
    "Every strike can be danced."
  } else {
    "{faults.with_noun("impossible strike")}."
  }
}

fn weight_word(weight: Weight) -> Str {
  match weight {
    :on(foot) => foot.letter
    :both => "both"
    :air => "air"
  }
}

// Whether a row of the table shows a strike, with a mark just if it's impossible.
spec fn shows(row: [Text], judged: Judged, has_passes: Bool) -> Bool {
  row.size == (if has_passes { 9 } else { 8 })
    and row[row.size - 4..] is [foot, _, _, mark]
    and foot == judged.strike.foot.letter
    and if judged.fault is none { mark == "" } else { mark.starts_with("<< IMPOSSIBLE") }
}

pub fn text(track: Track) -> Text {
  // Below its heading, the table has one row for each strike.
  claim unicode.format_table.calls.size == 1
  claim before unicode.format_table(cells, _) {
    cells.size == track.dance.size + 1 and every i in 0..track.dance.size {
      shows(cells[i + 1], track.dance[i], track.plan.passes > 1)
    }
  }

  Track { routine, dance, .. } = track
  var rows: List<List<Text>> = [["bar", "count", "phrase", "step", "foot", "strike", "weight", ""]]
  has_passes = track.plan.passes > 1
  if has_passes { rows[0].insert(0, "pass") }
  var last_bar: Int? = none
  for at, judged in dance {
    strike = judged.strike
    count = track.own_count(at)
    bar = bar_of(count.beat, routine.bar_size)
    begins_pass = track.begins_pass(at)
    var row: List<Text> = [
      if last_bar == bar and not begins_pass { "" } else { "{bar}" },
      spoken(count, routine.bar_size),
      heading(track, at) else "",
      strike.source.step,
      strike.foot.letter,
      strike.move.spelling(),
      weight_word(judged.weight_after),
      if complaint(judged) is some(why) { "<< IMPOSSIBLE: {why}" } else { "" },
    ]

    if has_passes {
      row.insert(0, if begins_pass { "{track.pass_of(at) + 1}" } else { "" })
    }

    rows.push(row)
    last_bar = bar
  }

  title = if routine.title.is_empty() {
    ""
  } else {
    printf.replace_control_chars(routine.title) + "\n"
  }

  bars = if bars_line(track) is some(line) { "{line}\n" } else { "" }
  alignments: List<unicode.Align> = if has_passes { [:right, :right] } else { [:right] }
  "{title}{subtitle(track)}\n{bars}\n{unicode.format_table(rows, alignments)}\n{verdict(dance)}\n"
}
