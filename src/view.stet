// Where a grid's cells fall in the picture.
import shading { Vec2, vec2 }
import ./grid { Cell, Grid }
import ./image { Area }
import ./plume { WindPoint }

// Each cell is a square of `zoom` pixels a side.
pub data View { grid: Grid, left: Int, top: Int, zoom: Int }

// A coarse grid is enlarged as far as it fits in this many pixels.
const preferred_width = 1100
const preferred_height = 400

pub fn View.new(grid: Grid, left: Int, top: Int) -> View {
  zoom = max(1, min(preferred_width / grid.columns(), preferred_height / grid.rows()))
  View { grid, left, top, zoom }
}

pub fn View.width(self) -> Int { @grid.columns() * @zoom }
pub fn View.height(self) -> Int { @grid.rows() * @zoom }
pub fn View.right(self) -> Int { @left + @width() }
pub fn View.bottom(self) -> Int { @top + @height() }

pub fn View.area(self) -> Area {
  Area { left: @left, top: @top, right: @right(), bottom: @bottom() }
}

pub fn View.cell_area(self, cell: Cell) -> Area {
  (left, top) = (@left + cell.column * @zoom, @top + cell.row * @zoom)
  Area { left, top, right: left + @zoom, bottom: top + @zoom }
}

// `cells` is measured from the grid's top left corner.
pub fn View.to_pixels(self, cells: Vec2) -> Vec2 {
  vec2(F32(@left), F32(@top)) + cells * F32(@zoom)
}

pub fn View.locate(self, point: WindPoint) -> Vec2 {
  pin = @grid.pin()
  cells = (point / F64(@grid.cell_size)).to_f32()
  @to_pixels(vec2(F32(pin.column) + 0.5 + cells.x, F32(pin.row) + 0.5 - cells.y))
}

pub fn View.shows(self, at: Vec2) -> Bool {
  F32(@left) <= at.x <= F32(@right()) and F32(@top) <= at.y <= F32(@bottom())
}
