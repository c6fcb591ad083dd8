import ./pixels { expect_only }

const key = Key { name: "a", thresholds: [0.25, 10, 1500] }

expect [0, 1, 2, 3].map(band => band_name(key.thresholds, band))
  == ["under 0.25", "0.25 to 10", "10 to 1500", "1500 or more"]

test "each band's name is beside its color, with the highest at the top" {
  (row, band, name) =
    each((0, 3, "1500 or more"), (1, 2, "10 to 1500"), (2, 1, "0.25 to 10"), (3, 0, "under 0.25"))
  var picture = Image.blank(200, 200), only_name = Image.blank(200, 200)
  Legend(key, has_places: false).draw(edit picture, 0, 30)
  middle = 30 + row * row_height + row_height / 2
  expect picture.get(swatch_width / 2, middle) == pixel(bands.color(key.thresholds, band))

  theme.body.label(name).draw(edit only_name, vec2(F32(label_indent), F32(middle)))
  for x in swatch_width + 1..200 { expect picture.get(x, middle) == only_name.get(x, middle) }
}

test "the units are above the bands, and the limit and the marks are explained below them" {
  var picture = Image.blank(200, 200)
  Legend(Key { name: "a", thresholds: [10], limit: 37.5 }, has_places: false)
    .draw(edit picture, 10, 30)
  expect_only(picture, Area { ..picture.area(), bottom: 29 }, (edit alone) => {
    theme.body.label("µg/m³").draw(edit alone, vec2(10, 14))
  })

  expect_only(picture, Area { ..picture.area(), top: 75 }, (edit alone) => {
    theme.limit.draw(edit alone, polyline([vec2(10, 85), vec2(38, 85)]))
    theme.body.label("limit of 37.5").draw(edit alone, vec2(48, 85))
    marks.draw_peak(edit alone, vec2(24, 107))
    theme.body.label("peak").draw(edit alone, vec2(48, 107))
    marks.draw_stack(edit alone, vec2(24, 129))
    theme.body.label("stack").draw(edit alone, vec2(48, 129))
  })
}

test "a place's box is explained last, if there are places" {
  expect Legend(key, has_places: true).height()
    == Legend(key, has_places: false).height() + row_height

  var picture = Image.blank(200, 200)
  Legend(key, has_places: true).draw(edit picture, 10, 30)
  expect_only(picture, picture.area(), (edit alone) => {
    Legend(key, has_places: false).draw(edit alone, 10, 30)
    marks.draw_box(edit alone, vec2(24, 173), 1)
    theme.body.label("place (see table)").draw(edit alone, vec2(48, 173))
  })
}
