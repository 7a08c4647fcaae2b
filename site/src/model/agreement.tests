// Compares the recordings of random programs with the plain model's runs.
import ../cases/cases
import ../debugger/explanation { explain }
import ../history/recording { Recording }
import ../running/statements { recorded }
import ./plain { Made, Stamp, plain_run }
import ./programs { random_program }

fn stamp_of(recording: Recording, id: Int) -> Stamp {
  write = recording.ledger.writes[id]
  Stamp { step: write.step, cell: write.cell, value: write.value }
}

// What someone is shown who follows a write.
fn followed(recording: Recording, id: Int) -> Made {
  stamp = stamp_of(recording, id)
  explanation = explain(recording, stamp.step, id)
  Made {
    stamp,
    inputs: explanation.inputs.map(reading => stamp_of(recording, reading.write)),
    pickers: explanation.pickers.map(reading => stamp_of(recording, reading.write)),
  }
}

fn compare_writes(source: Str) {
  (recording, model) = (recorded(source), plain_run(source))
  for id, made in model.made { expect followed(recording, id) == made }
  expect recording.ledger.writes.size == model.made.size
  expect (recording.problem is not none) == model.has_crashed
}

test "each write has the model's step, cell, value and inputs" (seed: Int) {
  compare_writes(random_program(seed))
}

test "the cases agree with the model" { compare_writes(cases.all[each(0..cases.all.size)].source) }
