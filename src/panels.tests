import ./numbers { TooLarge }

const panel = Panel { width: 114, height: 72, border: 5, gap: 2 }

test "boards that exactly fill a panel are all counted" {
  // Across, 5 + 51 + 2 + 51 + 5 is 114. Down, 5 + 30 + 2 + 30 + 5 is 72.
  expect best_layout(Outline { width: 51, height: 30 }, panel)
    == Layout { columns: 2, rows: 2, is_rotated: false, boards: 4 }
}

test "the least extra width loses a column" {
  expect best_layout(Outline { width: 51.0001, height: 30 }, panel)
    == Layout { columns: 3, rows: 1, is_rotated: true, boards: 3 }
}

test "a board is rotated only if more fit that way" {
  expect best_layout(Outline { width: 30, height: 51 }, panel)
    == Layout { columns: 2, rows: 2, is_rotated: true, boards: 4 }
  expect not best_layout(Outline { width: 30, height: 30 }, panel).is_rotated
}

test "a single board needs borders but no gap" {
  expect best_layout(Outline { width: 104, height: 62 }, panel).boards == 1
  expect best_layout(Outline { width: 104, height: 62.0001 }, panel).boards == 0
}

test "nothing fits on a panel that's all border" {
  expect best_layout(Outline { width: 1, height: 1 }, Panel { ..panel, border: 60 }).boards == 0
}

test "a count that's too large is refused" {
  huge = Panel { width: 900_000_000_000_000, height: 900_000_000_000_000, border: 0, gap: 0 }
  expect best_layout(Outline { width: 1, height: 1 }, huge) fails TooLarge {}
}
