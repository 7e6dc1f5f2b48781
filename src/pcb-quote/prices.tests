// How what's written in the files comes through in the prices.

import server/scenarios
import ./command {
  cells, eight_chips, factory_bytes, factory_charging, job_bytes, job_having, run_changed,
  run_files,
}

test "a trace of 5.9 mil is compared exactly" with scenarios {
  (trace, classes, totals) = each(
    ("0.14986", "economy economy economy", "569.79 658.09 2,678.40"),
    ("0.149859", "standard standard advanced", "629.59 717.89 2,891.15"),
  )
  outcome = run_files(
    job_bytes.replace(
      `"trace": 0.127, "spacing": 0.127, "drill": 0.25`,
      `"trace": ` + trace + `, "spacing": 0.1524, "drill": 0.3`,
    ),
    factory_bytes.replace(`"trace": 0.1524`, `"trace": 0.14986`),
  )
  expect cells(outcome.stdout, "Class") == classes
  expect cells(outcome.stdout, "Total") == totals
}

test "a volume price is a class of its own" with scenarios {
  volume = `"volume": { "smallest": { "trace": 0.127, "spacing": 0.127, "drill": 0.25 }, `
    + `"prices": [{ "layers": 4, "panel": "quarter", "tooling": 150, "per_panel": 20 }, `
    + `{ "layers": 4, "panel": "full", "tooling": 200, "per_panel": 45 }] }`
  last_class_end = "285 }\n        ]\n      }"
  outcome = run_changed(last_class_end, "{last_class_end}, {volume}")
  expect cells(outcome.stdout, "Class") == "standard standard volume"
  expect cells(outcome.stdout, "Panel") == "quarter quarter full"
  expect cells(outcome.stdout, "Total") == "629.59 717.89 2,448.40"
}

test "a handling fee of 0 is the same as none" with scenarios {
  outcome = run_files(job_having(eight_chips), each(factory_charging("0"), copy factory_bytes))
  expect cells(outcome.stdout, "Handling my parts") is none
  expect cells(outcome.stdout, "Total") == "596.79 707.34 2,891.15"
}

test "a handling fee in quotes is read as a number" with scenarios {
  outcome = run_files(job_having(eight_chips), factory_charging(each(`"10"`, "10")))
  expect cells(outcome.stdout, "Total") == "606.79 717.34 2,891.15"
}
