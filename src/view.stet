// Where a grid's cells fall in the picture.
import ./grid { Grid }

// Each cell is a square of `zoom` pixels a side.
pub data View { grid: Grid, left: Int, top: Int, zoom: Int }

// A coarse grid is enlarged as far as it fits in this many pixels.
const preferred_width = 1100
const preferred_height = 400

pub fn View.new(grid: Grid, left: Int, top: Int) -> View {
  zoom = max(1, min(preferred_width / grid.columns(), preferred_height / grid.rows()))
  View { grid, left, top, zoom }
}

pub fn View.width(self) -> Int { @grid.columns() * @zoom }
pub fn View.height(self) -> Int { @grid.rows() * @zoom }
pub fn View.right(self) -> Int { @left + @width() }
pub fn View.bottom(self) -> Int { @top + @height() }

expect [1, 5, 50].map(cell_size => View(Grid { cell_size, downwind: 1500 }, 0, 0).zoom)
  == [1, 1, 13]
