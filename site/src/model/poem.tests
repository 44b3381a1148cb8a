import json
import ./fixtures { piece }

fn saved_with(runs: Str) -> Text {
  `{"id":1,"title":"Poem 1","first_line":"","cast":[2],"moods":[],"rehearsals":` + runs + "}"
}

fn timed(rehearsals: List<RunTime>) -> Poem { Poem { ..piece(1, [2]), rehearsals } }

test "runs of whole seconds are saved and read as they were before there were fractions" {
  (poem, saved) = each((timed([]), "[]"), (timed([1, 185, 3599]), "[1,185,3599]"))
  expect json.encode(poem) == saved_with(saved) and json.decode<Poem>(saved_with(saved)) == poem
}

test "fractions are saved beside whole seconds that are over the same cutoffs" {
  expect json.encode(timed([190, 190.01, 178.5]))
    == saved_with(`[190,191,179],"exact_rehearsals":[190.00,190.01,178.50]`)
}

test "any poem reads back exactly as it was saved" (poem: Poem) {
  expect json.decode<Poem>(json.encode(poem)) == poem
}

test "a saved poem can't be read if its runs are out of range, or its two lists disagree" {
  runs = each(
    `[0]`,
    `[3600]`,
    `[1],"exact_rehearsals":[0.99]`,
    `[3599],"exact_rehearsals":[3599.01]`,
    `[191],"exact_rehearsals":[190.004]`,
    `[190],"exact_rehearsals":[190.40]`,
    `[191,200],"exact_rehearsals":[190.40]`,
    `[191],"exact_rehearsals":[190.40,200]`,
  )
  expect json.try_decode<Poem>(saved_with(runs)) is none
}
