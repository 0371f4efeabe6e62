// A field that's plainly divided, for claiming that such a field is always found.
import ./census { count_of }
import ./division { PartShare }
import ./history { Code, History, Year, unseen }
import ./sequence { Share }
import ./shape { Cell }

// Some cells that had one crop. They needn't be all of their patch.
pub spec data Piece { crop: Code, cells: List<Cell> }

pub spec data Split { year: Year, first: Piece, second: Piece }

pub spec fn touch(a: Cell, b: Cell) -> Bool {
  (a.row == b.row and (a.column == b.column + 1 or b.column == a.column + 1))
    or (a.column == b.column and (a.row == b.row + 1 or b.row == a.row + 1))
}

// Whether no cell is listed twice, and each after the first shares a side with an earlier one.
pub spec fn are_joined(cells: [Cell]) -> Bool {
  every j in 0..cells.size {
    (every i in 0..j { cells[i] != cells[j] })
      and (j == 0 or any i in 0..j { touch(cells[i], cells[j]) })
  }
}

// Whether a field has this cell, and it had this crop. `histories` has an item for each of `field`.
pub spec fn had(field: [Cell], histories: [History], year: Year, crop: Code, cell: Cell) -> Bool {
  any at in 0..min(field.size, histories.size) {
    field[at] == cell and histories[at].code(year) == crop
  }
}

pub spec fn Piece.is_in(self, field: [Cell], histories: [History], year: Year) -> Bool {
  are_joined(@cells) and every cell in @cells { had(field, histories, year, @crop, cell) }
}

pub spec fn Piece.is_large(self, field_size: Int, part_share: PartShare) -> Bool {
  @crop != unseen and @cells.size > 1 and 100 * @cells.size >= part_share * field_size
}

// Whether a field has two large pieces with different crops, which hold the required share of the
// cells that were seen.
pub spec fn Split.is_in(
  self,
  field: [Cell],
  histories: [History],
  share: Share,
  part_share: PartShare,
) -> Bool {
  seen = histories.size - count_of(histories, @year, unseen)
  @first.crop != @second.crop
    and @first.is_in(field, histories, @year)
    and @first.is_large(histories.size, part_share)
    and @second.is_in(field, histories, @year)
    and @second.is_large(histories.size, part_share)
    and 100 * (@first.cells.size + @second.cells.size) >= share * seen
}

// `covered` has a number of cells for each crop. This is whether it only has crops that were seen.
pub spec fn are_of_seen_crops(covered: [Int; 16], histories: [History], year: Year) -> Bool {
  every crop in 0..16 {
    covered[crop] == 0
      or (covered[crop] > 0 and crop != unseen and count_of(histories, year, crop) > 0)
  }
}

// Whether it has at least the cells of any large piece.
pub spec fn hold_large_pieces(
  covered: [Int; 16],
  field: [Cell],
  histories: [History],
  year: Year,
  field_cells: Int,
  part_share: PartShare,
) -> Bool {
  every piece: Piece {
    if piece.is_in(field, histories, year) and piece.is_large(field_cells, part_share) {
      covered[piece.crop] >= piece.cells.size
    }
  }
}

pub proof fn is_listed_once(cells: [Cell], wanted: Cell) {
  require are_joined(cells)
  claim cells.count(cell => cell == wanted) <= 1
}

// A piece has no more cells than the field has with its crop.
pub proof fn piece_is_counted(piece: Piece, field: [Cell], histories: [History], year: Year) {
  require piece.is_in(field, histories, year), field.size == histories.size
  claim piece.cells.size <= count_of(histories, year, piece.crop)

  some_are_counted(piece, field, histories, year)
}

proof fn some_are_counted(piece: Piece, field: [Cell], histories: [History], year: Year) {
  require are_joined(piece.cells), field.size == histories.size
  claim piece.cells.count(cell => had(field, histories, year, piece.crop, cell))
    <= count_of(histories, year, piece.crop)

  if field.last() is some(last) {
    (rest, theirs) = (field[..field.size - 1], histories[..field.size - 1])
    has_crop = histories[field.size - 1].code(year) == piece.crop
    some_are_counted(piece, rest, theirs, year)
    is_listed_once(piece.cells, last)

    prove piece.cells.count(cell => had(field, histories, year, piece.crop, cell))
      <= piece.cells.count(cell => had(rest, theirs, year, piece.crop, cell))
        + if has_crop { piece.cells.count(cell => cell == last) } else { 0 }
  }
}
