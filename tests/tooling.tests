// When tooling that the customer has is reused.

import pcb_quote { Job, Stock, Unlisted }
import ./example {
  charged, example_job, having, job_having, priced, totals, two_layer_tooling, usual_totals,
}

test "tooling that I have isn't charged or rushed, and can change the class" {
  runs = having(`{"tooling": [{"class": "standard", "panel": "quarter", "layers": 4}]}`)
  expect totals(runs) == [526.09, 614.39, 2810.65]
  for run in runs {
    expect (run.fabrication.class, run.fabrication.is_tooling_reused) == ("standard", true)
    expect charged(run, :tooling) == 0
  }
}

test "tooling that can't make the board is never used" {
  // The economy class is too coarse, and the standard one has no price on the full panel, or for
  // three layers.
  runs = having(
    each(
      `{"tooling": [{"class": "economy", "panel": "quarter", "layers": 4}]}`,
      `{"tooling": [{"class": "standard", "panel": "full", "layers": 4}]}`,
      `{"tooling": [{"class": "standard", "panel": "quarter", "layers": 3}]}`,
    )
  )
  expect totals(runs) == usual_totals
  expect runs.all(run => not run.fabrication.is_tooling_reused)
}

test "tooling for two layers is reused for two" {
  var job = job_having(two_layer_tooling)
  job.board.layers = 2
  runs = priced(job)
  expect totals(runs) == [485.84, 574.14, 2408.15]
  expect runs.all(run => run.fabrication.is_tooling_reused)
}

test "a second run with other layers pays for new tooling" {
  var first = example_job()
  first.board.layers = 2
  have = Stock { tooling: priced(first)[0].after.tooling }
  runs = priced(Job { ..example_job(), have })
  expect totals(runs) == usual_totals
  expect runs.all(run => not run.fabrication.is_tooling_reused)
}

test "tooling for an unlisted class or panel is refused" {
  expect having(
    `{"tooling": [{"class": "premium", "panel": "quarter", "layers": 4}]}`
  ) fails Unlisted { kind: :class, name: "premium" }

  expect having(
    `{"tooling": [{"class": "economy", "panel": "half", "layers": 4}]}`
  ) fails Unlisted { kind: :panel, name: "half" }
}
