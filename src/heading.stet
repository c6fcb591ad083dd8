// The words above a map: its pollutant's name, the summary of its cells and a banner for each
// warning.
import shading { Vec2, vec2 }
import ./image { Area, Image, pixel }
import ./lettering { Label }
import ./report { Findings }
import ./theme

const name_line_height = 36
const summary_line_height = 24
const summary_gap: F32 = 16
const banner_height = 28
const banner_padding = 10
const warning_height = banner_height + 6

// A name that's too long to be shown whole is cut short to this width.
const cut_name_width: F32 = 260

// The summary stays beside a name that's no wider than this, even if it has to shrink to fit.
const short_name_width: F32 = 260

// The summary is `indent` to the right of the name's start and `drop` below it. Each warning has
// another line.
pub type Heading {
  left: Int,
  pub readonly top: Int,
  name: Label,
  summary: Label,
  indent: F32,
  drop: Int,
  warnings: List<Text>,
}

fn is_summary_beside(name: Label, summary: Str, room: F32) -> Bool {
  name.width() <= short_name_width
    or name.width() + summary_gap + theme.body.label(summary).width() <= room
}

// The summary ends within `room` pixels of `left`, though a long name may not.
pub fn Heading.new(name: Str, findings: Findings, left: Int, top: Int, room: F32) -> Heading {
  label = theme.heading.name_label(name, cut_name_width)
  (indent, drop): (F32, Int) = if is_summary_beside(label, findings.summary, room) {
    (label.width() + summary_gap, 0)
  } else {
    (0, summary_line_height)
  }

  summary = theme.body.shrunk_label(findings.summary, room - indent)
  Heading { left, top, name: label, summary, indent, drop, warnings: findings.warnings }
}

fn Heading.name_start(self) -> Vec2 { vec2(F32(@left), F32(@top + name_line_height / 2)) }

fn Heading.warning_top(self, index: Int) -> Int {
  @top + name_line_height + @drop + index * warning_height
}

pub fn Heading.bottom(self) -> Int { @warning_top(@warnings.size) }
pub fn Heading.name_right(self) -> Int { @left + @name.pixel_width() }

pub fn Heading.is_name_near(self, point: Vec2, reach: F32) -> Bool {
  @name.is_near(@name_start(), point, reach)
}

fn draw_warning(edit picture: Image, banner: Area, warning: Str) {
  picture.fill(banner, pixel(theme.banner))
  theme.warning.shrunk_label(warning, room: F32(banner.right - banner.left - 2 * banner_padding))
    .draw(
      edit picture,
      vec2(F32(banner.left + banner_padding), F32(banner.top + banner_height / 2)),
    )
}

// The banners end at `right`.
pub fn Heading.draw(self, edit picture: Image, right: Int) {
  @name.draw(edit picture, @name_start())
  @summary.draw(edit picture, @name_start() + vec2(@indent, F32(@drop) + 2.5))
  for index, warning in @warnings {
    top = @warning_top(index)
    banner = Area { left: @left, top, right, bottom: top + banner_height }
    draw_warning(edit picture, banner, warning)
  }
}
