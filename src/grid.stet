// The grid of cells, and the turn that lines it up with the wind.
import json { Json }
import vectors { Vec2, vec2 }
import extra/space
import ./plume { WindPoint, is_on_site }

// Angles are exact, so that turning two of them by the same amount keeps their difference exactly.
pub type Degrees = Decimal(2)

// Degrees clockwise from north.
pub type Bearing = Degrees where 0 <= it <= 360, "must be from 0 to 360 degrees"

// Meters on the site plan. The range has room for any map projection's eastings and northings.
pub type Coordinate = F64 where -1e8 <= it <= 1e8, "must be from -100000000 to 100000000 meters"
pub type PlanPoint = Vec2<F64>

pub type CellSize = Int where 1 <= it <= 100_000
pub type Reach = Int where 0 <= it <= 10_000_000

// This keeps the largest map and its picture to about a gigabyte of memory.
const max_cells_in_reach = 2000

// The grid is pinned to a point of the site plan, and swings around it so that its rows run
// downwind. It doesn't depend on the stacks, so maps of different stacks have the same cells.
pub data Grid is Json {
  x: Coordinate = 0,
  y: Coordinate = 0,
  rotation: Bearing = 0,  // where the plan's y axis points
  cell_size: CellSize = 5,
  upwind: Reach = 500,
  downwind: Reach = 4500,
  crosswind: Reach = 700,  // on each side
}
  where max(upwind, max(downwind, crosswind)) <= max_cells_in_reach * cell_size,
    "can reach at most 2000 cells in each direction, so it needs a larger cell_size"

// Column 0 is the farthest upwind, and row 0 is the farthest to the left, facing downwind.
pub data Cell { column: Int, row: Int }

// The cell whose center is the point that the grid is pinned to.
pub fn Grid.pin(self) -> Cell {
  Cell { column: @upwind.ceil_div(@cell_size), row: @crosswind.ceil_div(@cell_size) }
}

// The same grid, moved to another point of the plan. Its frame then measures from that point.
pub fn Grid.pinned_to(self, x: Coordinate, y: Coordinate) -> Grid { Grid { ..self, x, y } }

pub fn Grid.columns(self) -> Int { @pin().column + 1 + @downwind.ceil_div(@cell_size) }
pub fn Grid.rows(self) -> Int { 2 * @pin().row + 1 }
pub fn Grid.cell_count(self) -> Int { @columns() * @rows() }

// Cells are numbered row by row.
pub fn Grid.cell(self, index: Int) -> Cell {
  Cell { column: index % @columns(), row: index / @columns() }
}

pub fn Grid.is_on_edge(self, cell: Cell) -> Bool {
  cell.column == 0 or cell.column == @columns() - 1 or cell.row == 0 or cell.row == @rows() - 1
}

pub fn Grid.center(self, cell: Cell) -> WindPoint {
  claim if 0 <= cell.column < @columns() and 0 <= cell.row < @rows() { is_on_site(result) }

  pin = @pin()
  vec2(F64((cell.column - pin.column) * @cell_size), F64((pin.row - cell.row) * @cell_size))
}

// Whether a point is in some cell's square, or on its side.
pub fn Grid.covers(self, point: WindPoint) -> Bool {
  (first, last) = (@center(@cell(0)), @center(@cell(@cell_count() - 1)))
  half = F64(@cell_size) / 2
  first.x - half <= point.x <= last.x + half and last.y - half <= point.y <= first.y + half
}

// A cosine and a sine. The prover can't follow those, so this is checked as a Frame is made.
type Direction = Vec2<F64> where -1 <= it.x <= 1 and -1 <= it.y <= 1

// Converts between the site plan and the wind's frame, whose origin is the grid's pin.
pub type Frame { origin: PlanPoint, downwind: Direction }
  claim -1e8 <= @origin.x <= 1e8 and -1e8 <= @origin.y <= 1e8

pub fn Grid.frame(self, wind_from: Bearing) -> Frame {
  // A wind from the plan's west, at 270 degrees, blows along the plan's x axis.
  angle = Degrees.units((270 - wind_from + @rotation).units.floor_mod(Degrees(360).units))
  Frame { origin: vec2(@x, @y), downwind: Direction(space.direction_from_degrees(F64(angle))) }
}

pub fn Frame.from_plan(self, point: PlanPoint) -> WindPoint {
  claim if -1e8 <= point.x <= 1e8 and -1e8 <= point.y <= 1e8 { is_on_site(result) }

  (point - @origin).rotate(vec2(@downwind.x, -@downwind.y))
}

pub fn Frame.to_plan(self, point: WindPoint) -> PlanPoint { point.rotate(@downwind) + @origin }

// A grid goes at least as far as it's asked to, and less than a cell farther.
pub proof fn reaches_round_up(grid: Grid) {
  spec pin = grid.pin()
  claim 0 <= pin.column * grid.cell_size - grid.upwind < grid.cell_size
  claim 0 <= (grid.columns() - 1 - pin.column) * grid.cell_size - grid.downwind < grid.cell_size
  claim 0 <= pin.row * grid.cell_size - grid.crosswind < grid.cell_size
  claim grid.rows() - 1 - pin.row == pin.row
}

// The first cell is at the upwind end on the left, and the last at the downwind end on the right.
// So it's the places where the air is sampled that go that far, and not only the count of cells.
pub proof fn corners_are_at_the_reaches(grid: Grid) {
  spec first = grid.center(grid.cell(0))
  spec last = grid.center(grid.cell(grid.cell_count() - 1))
  claim F64(-grid.upwind - grid.cell_size) < first.x <= F64(-grid.upwind)
  claim F64(grid.crosswind) <= first.y < F64(grid.crosswind + grid.cell_size)
  claim F64(grid.downwind) <= last.x < F64(grid.downwind + grid.cell_size)
  claim F64(-grid.crosswind - grid.cell_size) < last.y <= F64(-grid.crosswind)
}

// test/largest.sh tries this size, and no scenario can ask for more.
pub proof fn no_grid_is_larger_than_4001_square(grid: Grid) {
  claim 1 <= grid.columns() <= 4001 and 1 <= grid.rows() <= 4001
}
