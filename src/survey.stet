// The quality of a fix in every cell of a grid.
import big { Integer }
import parallel
import vectors { Vec2, vec2 }
import ./fix { Quality }
import ./geometry { Length, Place }
import ./layout { Layout }

// These count the cells along a grid's side, and the pixels along a cell's. Their limits keep a
// picture's size in bytes within an Int.
pub type Side = Int where 1 <= it <= 1_000_000
pub type Zoom = Int where 1 <= it <= 1000

// Square cells, with the grid's south-west corner at (0, 0). They're numbered like a picture's
// pixels, in rows from the north-west corner.
pub data Grid { columns: Side, rows: Side, cell_size: Length }

pub fn Grid.centre_of(self, cell: Int) -> Vec2<F64> {
  (column, row) = (cell % @columns, cell / @columns)
  vec2(F64(column) + 0.5, F64(@rows - row) - 0.5) * @cell_size
}

// Returns a numerator and a denominator. A float can't hold a cell size such as 12.3, but it prints
// as that, so this reads its digits.
pub fn Grid.exact_cell_size(self) -> (Integer, Integer) {
  printed = "{@cell_size}"
  (whole, fraction) = printed.cut('.')
  decimals = fraction else ""
  digits = Integer.parse_decimal("{whole}{decimals}") else panic("a length has no exponent")
  (digits, Integer.from_int(10).pow(decimals.size))
}

// The product is exact, so a border is the very float that typing its position would give.
fn Grid.length_of(self, cells: Side) -> F64 {
  (digits, scale) = @exact_cell_size()
  digits.mul_int(cells).divide_to_float(scale) else panic("a side's length is finite")
}

pub fn Grid.north_east_corner(self) -> Place {
  Place.at(vec2(@length_of(@columns), @length_of(@rows)))
}

pub type Survey { pub readonly grid: Grid, pub readonly cells: List<Quality> }
  claim @cells.size == @grid.columns * @grid.rows

pub spec fn Survey.is_of(self, layout: Layout, grid: Grid) -> Bool {
  identical(@grid, grid) and every cell, quality in @cells {
    layout.quality_at(grid.centre_of(cell)) returns _
      and identical(quality, layout.quality_at(grid.centre_of(cell)))
  }
}

// Judges each cell at its centre.
pub fn Survey.new(layout: Layout, grid: Grid) -> Survey uses nothing {
  claim result.is_of(layout, grid)

  cells =
    parallel.filled_by(grid.columns * grid.rows, cell => layout.quality_at(grid.centre_of(cell)))
  Survey { grid, cells }
}
