// Says what happened in a run. No text here ends with a newline.
import ./outcome { Outcome, Place, Verdict }
import ./picture

fn mark(place: Place) -> Text {
  match place {
    :sack(town) => town.initial
    :pocket(_) => "U"
    :floor => "_"
  }
}

table whereabouts(verdict: Verdict) -> Str {
  :delivered => "sorted"
  :missorted => "in a wrong sack"
  :stuck     => "in a pocket (U)"
  :spilled   => "on the floor (_)"
}

pub fn endings(outcome: Outcome) -> Text {
  all = outcome.endings
  var rows: List<(Text, List<Text>)> = [
    ("Envelope", List.filled_by(all.size, at => "{at + 1}")),
    ("For", all.map(ending => "{ending.address.initial}")),
    ("Ended", all.map(ending => mark(ending.place))),
  ]

  if all.any(ending => outcome.is_astray(ending)) {
    rows.push(("Astray", all.map(ending => if outcome.is_astray(ending) { "x" } else { "" })))
  }

  totals = Verdict.all.map(verdict => "{outcome.total(verdict)} {whereabouts(verdict)}")
  "{picture.ledger(rows)}\n\nOf {all.size}: {totals.join(", ")}."
}

pub fn score(parts: Size, par: Size) -> Text {
  remark = if parts > par { "Par is {par}, so there's a neater way." } else { "That's par!" }
  "Sorted! Score: {parts.with_noun("part")}. {remark}"
}
