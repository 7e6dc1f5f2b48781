// Fits boards onto a panel. They all face the same way, in whole rows and columns.

import ./numbers { Clearance, Count, Length, Millimeters, product }
import ./ordinary

pub data Outline { width: Length, height: Length }

// The border runs along all four edges, and the gap is between neighboring boards.
pub data Panel { width: Length, height: Length, border: Clearance, gap: Clearance }

// Columns run across the panel's width. A rotated board has its height along that width.
pub data Layout { columns: Count, rows: Count, is_rotated: Bool, boards: Count }

// Whether a line of boards, with a gap between each two and a border at each end, is within a span.
spec fn line_fits(count: Int, board: Millimeters, span: Millimeters, panel: Panel) -> Bool {
  2 * panel.border.units + count * board.units + (count - 1) * panel.gap.units <= span.units
}

pub spec fn grid_fits(
  columns: Int,
  rows: Int,
  is_rotated: Bool,
  board: Outline,
  panel: Panel,
) -> Bool {
  across = if is_rotated { board.height } else { board.width }
  down = if is_rotated { board.width } else { board.height }
  columns >= 1
    and rows >= 1
    and line_fits(columns, across, panel.width, panel)
    and line_fits(rows, down, panel.height, panel)
}

pub spec fn one_fits(board: Outline, panel: Panel) -> Bool {
  grid_fits(1, 1, false, board, panel) or grid_fits(1, 1, true, board, panel)
}

fn most_in_line(board: Length, span: Length, panel: Panel) -> Count {
  claim result == 0 or line_fits(result, board, span, panel)
  claim every count: Int {
    if count > result { not line_fits(count, board, span, panel) }
  }

  // The first board needs no gap, and each later one brings its own.
  after_first = i128(span.units) - 2 * i128(panel.border.units) - board.units
  if after_first < 0 { return 0 }
  Int(1 + after_first / (i128(board.units) + panel.gap.units))
}

fn fill(board: Outline, panel: Panel, is_rotated: Bool) -> Layout {
  claim if succeeds {
    every across: Int, down: Int {
      if grid_fits(across, down, is_rotated, board, panel) { across * down <= result.boards }
    }
  }

  columns = most_in_line(if is_rotated { board.height } else { board.width }, panel.width, panel)
  rows = most_in_line(if is_rotated { board.width } else { board.height }, panel.height, panel)
  Layout { columns, rows, is_rotated, boards: product(columns, rows) }
}

// Returns the layout with the most boards, which has 0 if the board is too big for the panel. The
// board is rotated only if more fit that way.
pub fn best_layout(board: Outline, panel: Panel) -> Layout {
  claim if succeeds { result.boards == result.columns * result.rows }
  claim if succeeds { (result.boards > 0) == one_fits(board, panel) }
  claim if succeeds and result.boards > 0 {
    grid_fits(result.columns, result.rows, result.is_rotated, board, panel)
  }

  claim if succeeds {
    every columns: Int, rows: Int, is_rotated: Bool {
      if grid_fits(columns, rows, is_rotated, board, panel) { columns * rows <= result.boards }
    }
  }

  // Whatever the layout, the boards never take more material than the panel has.
  claim if succeeds {
    result.boards * board.width.units * board.height.units <= panel.width.units * panel.height.units
  }

  claim if ordinary.panel(panel) { succeeds }

  upright = fill(board, panel, is_rotated: false)
  rotated = fill(board, panel, is_rotated: true)
  proof within_area(upright.columns, upright.rows, false, board, panel)
  proof within_area(rotated.columns, rotated.rows, true, board, panel)
  if rotated.boards > upright.boards { rotated } else { upright }
}

proof fn within_area(columns: Int, rows: Int, is_rotated: Bool, board: Outline, panel: Panel) {
  claim if grid_fits(columns, rows, is_rotated, board, panel) {
    columns * rows * board.width.units * board.height.units
      <= panel.width.units * panel.height.units
  }

  if grid_fits(columns, rows, is_rotated, board, panel) {
    across = columns * if is_rotated { board.height.units } else { board.width.units }
    down = rows * if is_rotated { board.width.units } else { board.height.units }
    prove 0 <= across <= panel.width.units and 0 <= down <= panel.height.units
    prove across * down <= panel.width.units * panel.height.units
  }
}
