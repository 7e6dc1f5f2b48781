// When stencils that the customer has are reused.

import pcb_quote { Features, Job, Money, TooLarge }
import ./example {
  charged, example_job, having, job_having, priced, stencils_after, tooling_and_stencil, totals,
}

const full_stencils =
  `{"stencils": [{"side": "top", "panel": "full"}, {"side": "bottom", "panel": "full"}]}`

test "a side whose stencil I have still pays for its setup" {
  runs = having(tooling_and_stencil)
  expect totals(runs) == [497.34, 585.64, 2781.9]
  for run in runs {
    expect (run.fabrication.class, run.reused_stencils) == ("standard", 1)
    expect (charged(run, :tooling), charged(run, :stencils)) == (0, 25)
    expect charged(run, :surface_setup) == 120
  }
}

test "a stencil for a side with no surface parts saves nothing" {
  var job = job_having(`{"stencils": [{"side": "bottom", "panel": "quarter"}]}`)
  job.parts["100 nF capacitor"].bottom = 0
  job.parts["Debug header"].bottom = 1
  run = priced(job)[0]
  expect (run.reused_stencils, charged(run, :stencils)) == (0, 25)
}

test "through-hole parts on both sides need two setups, and no stencil" {
  var job = job_having(`{"stencils": [{"side": "bottom", "panel": "quarter"}]}`)
  job.parts.retain((name, _) => name == "Debug header")
  job.parts["Debug header"].bottom = 1
  run = priced(job)[0]
  expect (run.total, run.through_hole.sides) == (342.56, 2)
  expect (run.reused_stencils, charged(run, :stencils)) == (0, 0)
  expect stencils_after(run) == "bottom quarter"
}

test "each side's stencil is reused only on its own panel" {
  runs = having(
    `{"stencils": [{"side": "top", "panel": "quarter"}, {"side": "bottom", "panel": "full"}]}`
  )
  expect totals(runs) == [600.84, 689.14, 2862.4]
  expect runs.all(run => run.reused_stencils == 1)
  expect stencils_after(runs[2]) == "top quarter, bottom full, top full"
}

test "stencils are reused in another class and for other layers, though tooling isn't" {
  var job = job_having(
    `{"tooling": [{"class": "standard", "panel": "quarter", "layers": 4}], `
      + `"stencils": [{"side": "top", "panel": "quarter"}, {"side": "bottom", "panel": "quarter"}]}`
  )
  job.board.layers = 2
  job.board.smallest = Features { trace: 0.2, spacing: 0.2, drill: 0.3 }
  runs = priced(job)
  expect totals(runs) == [447.89, 536.19, 2287.4]
  for run in runs {
    expect (run.fabrication.class, run.fabrication.is_tooling_reused) == ("economy", false)
    expect run.reused_stencils == 2
  }
}

test "a second run on another panel pays for new stencils" {
  have = having("\{}")[0].after
  runs = priced(Job { ..example_job(), have, quantities: [5, 350, 1000] })
  expect totals(runs) == [410.89, 3907.63, 9301.55]
  expect runs.map(run => run.fabrication.class) == ["standard", "standard", "advanced"]
  expect runs.map(run => run.reused_stencils) == [2, 2, 0]
  expect stencils_after(runs[2]) == "top quarter, bottom quarter, top full, bottom full"
}

test "stencils that I have can change the class" {
  runs = priced(Job { ..job_having(full_stencils), quantities: [75, 100, 101] })
  expect totals(runs) == [1266.26, 1500.98, 1607.52]
  expect runs.map(run => run.fabrication.class) == ["standard", "advanced", "standard"]
}

test "a tie goes to the first class, even over one whose stencils I have" {
  job = Job { ..job_having(full_stencils), quantities: [100] }
  runs = priced(job, stencil: 15) + priced(job, stencil: 15.01)
  expect totals(runs) == [1500.98, 1500.98]
  expect runs.map(run => run.fabrication.class) == ["standard", "advanced"]
  expect runs.map(run => run.reused_stencils) == [0, 2]
}

test "the largest price for a stencil is refused only if one has to be bought" {
  most = Money.units(Int.max_value())
  expect priced(job_having(full_stencils), stencil: most).all(run => run.reused_stencils == 2)
  expect priced(example_job(), stencil: most) fails TooLarge {}
}
