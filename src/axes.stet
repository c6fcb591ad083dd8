// Distances along the edges of a map, measured from the grid's pin.
import shading { vec2 }
import vectors
import ./image { Area, Image }
import ./pen { polyline }
import ./theme
import ./view { View }

const min_pixels_apart = 80
const tick_length: F32 = 5

// The smallest of 1, 2, 5, 10, 20 and so on meters that leaves room for the labels.
fn tick_step(view: View) -> Int {
  var power = 1
  loop {
    for step in [power, 2 * power, 5 * power] {
      if step * view.zoom >= min_pixels_apart * view.grid.cell_size { return step }
    }

    power *= 10
  }
}

// The multiples of `step` from `behind` meters before the pin to `ahead` meters after it.
fn ticks(behind: Int, ahead: Int, step: Int) -> List<Int> {
  List.filled_by(behind / step + 1 + ahead / step, i => (i - behind / step) * step)
}

fn tick_name(meters: Int, step: Int) -> Text {
  if meters == 0 { "0" } else if step >= 1000 { "{meters / 1000} km" } else { "{meters} m" }
}

// The ticks and distances under a map stay within this many pixels of its bottom. A distance is
// centered on its tick, so it can run this far past either side.
const lettering_depth = 26
const lettering_overhang = 40

// The paper under a map that other marks have to keep off.
pub fn area_below(view: View) -> Area {
  Area {
    left: view.left - lettering_overhang,
    top: view.bottom(),
    right: view.right() + lettering_overhang,
    bottom: view.bottom() + lettering_depth,
  }
}

pub fn draw(edit picture: Image, view: View) {
  step = tick_step(view)
  for meters in ticks(view.grid.upwind, view.grid.downwind, step) {
    foot = vec2(view.locate(vectors.vec2(F64(meters), 0)).x, F32(view.bottom()) + 1)
    theme.rule.draw(edit picture, polyline([foot, foot + vec2(0, tick_length)]))
    theme.note.label(tick_name(meters, step)).draw(edit picture, foot + vec2(0, 15.5), :middle)
  }

  for meters in ticks(view.grid.crosswind, view.grid.crosswind, step) {
    foot = vec2(F32(view.left) - 1, view.locate(vectors.vec2(0, F64(meters))).y)
    theme.rule.draw(edit picture, polyline([foot, foot - vec2(tick_length, 0)]))
    theme.note.label(tick_name(meters.abs(), step)).draw(edit picture, foot - vec2(10, 0), :end)
  }
}
