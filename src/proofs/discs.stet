// A disc is a stack of runs, one in each row of its square.
part of discs

spec fn exact_inset(width: Width, row: Int) -> Int {
  claim 0 <= 2 * result < width
  claim if 0 <= row < width {
    every column: Int {
      is_in_disc(width, column, row) == (result <= column < width - result)
    }
  }

  claim if row == width / 2 { result == 0 }

  if not 0 <= row < width { return 0 }
  down = 2 * row + 1 - width
  (width - (width * width - down * down).isqrt()) / 2
}

// The region has the first `rows` rows of the disc.
spec fn are_rows_at(region: Region, width: Width, left: Int, first_row: Int, rows: Int) -> Bool {
  every row in 0..rows {
    region.has_run(
      left + exact_inset(width, row),
      first_row + row,
      width - 2 * exact_inset(width, row),
    )
  }
}

proof fn disc_is_its_rows(piece: Region, width: Width, left: Int, first_row: Int) {
  claim is_disc_at(piece, width, left, first_row)
    == are_rows_at(piece, width, left, first_row, width)
  claim if is_disc_at(piece, width, left, first_row) {
    piece.has_run(left, first_row + width / 2, width)
  }

  prove every row in 0..width {
    inset = exact_inset(width, row)
    piece.has_run(left + inset, first_row + row, width - 2 * inset)
      == every x in left + inset..left + width - inset { piece.has(x, first_row + row) }
  } by {
    region.in_one_span(
      piece,
      left + exact_inset(width, row),
      first_row + row,
      width - 2 * exact_inset(width, row),
    )
  }
}
