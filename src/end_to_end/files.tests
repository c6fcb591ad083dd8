// What's saved, and which files it may replace.
import file_details
import server/scenarios { CommandResult, read_file, read_file_bytes, run_command, write_file }
import ../air_map
import ../main { with_tool }
import ../poster
import ../scenario
import ./site_files { SiteFile, kiln }

// One row of cells and short legends keep the picture small, for tests that draw it many times.
const small_site = SiteFile {
  ..kiln,
  pollutants: List.filled(3, `{"name": "a", "thresholds": [1]}`),
  grid: kiln.grid.replace("300", "0"),
}

fn picture_of(given: SiteFile) -> List<u8> {
  site = scenario.parse(given.text())
  poster.draw(site, air_map.compute(site.stacks, site.wind, site.grid, site.places)).to_ppm()
}

test "the file has three bytes for each pixel that its header declares" with scenarios {
  with_tool(kiln, () => {
    expect run_command("site.json map.ppm").exit_code == 0
    file = read_file_bytes("map.ppm") else panic("there's no map")
    [magic, size, depth, ..] = file[..30].split('\n').list() else panic("there's no header")
    [width, height] = size.words().filter_map(word => word.to_int()) else panic("there's no size")
    expect magic == "P6".bytes and depth == "255".bytes
    expect file.size == "P6\n{width} {height}\n255\n".size + 3 * width * height
  })
}

test "the scenario's picture replaces an older and longer file" with scenarios {
  with_tool(kiln, () => {
    picture = picture_of(kiln)
    write_file("map.ppm", concat(["P6", List.filled(picture.size, u8(0))]))
    expect run_command("site.json map.ppm").exit_code == 0
    is_that_picture = read_file_bytes("map.ppm") == picture
    expect is_that_picture
  })
}

test "a file is replaced just when it's empty or begins with P6" (rest: List<u8>) with scenarios {
  set_time_limit(120s)
  with_tool(small_site, () => {
    for start in ["", "P", "P6", "P3", "p6", " P6"] {
      before = concat([start, rest])
      write_file("map.ppm", before)
      run = run_command("site.json map.ppm")
      after = read_file_bytes("map.ppm") else panic("the file is gone")
      if before.is_empty() or before.starts_with("P6") {
        expect run.exit_code == 0 and after.size > 1_000_000
      } else {
        expect run.exit_code == 2 and run.stdout == "" and after == before
      }
    }
  })
}

test "an empty file is replaced, even by the picture of no stacks on one cell" with scenarios {
  given = SiteFile {
    wind: `{"speed": 3, "from": 0, "stability": "C"}`,
    stacks: [],
    grid: `{"upwind": 0, "downwind": 0, "crosswind": 0}`,
    places: [`{"name": "School", "x": 0, "y": 0}`],
  }

  with_tool(given, () => {
    write_file("map.ppm", "")
    expect run_command("site.json map.ppm") == CommandResult {
      stdout: """
        SO₂: zero in every cell
        NO₂: zero in every cell
        PM₁₀: zero in every cell
        1. School (x 0 m, y 0 m)
          SO₂: zero
          SO₂ at worst: zero
          NO₂: zero
          NO₂ at worst: zero
          PM₁₀: zero
          PM₁₀ at worst: zero

        """,
    }

    is_that_picture = read_file_bytes("map.ppm") == picture_of(given)
    expect is_that_picture
  })
}

test "an older map is replaced whole or not at all" with scenarios {
  set_time_limit(120s)
  with_tool(small_site, () => {
    write_file("map.ppm", "P6 of an older map")
    scenarios.check_all_or_nothing("site.json map.ppm")
  })
}

test "the scenario is never overwritten" with scenarios {
  with_tool(kiln, () => {
    expect run_command("site.json ./site.json")
      == CommandResult { exit_code: 2, stderr: "plume: the map would overwrite the scenario\n" }
    expect read_file("site.json") == kiln.text()
  })
}

test "another scenario, or notes with a picture's name, aren't overwritten" with scenarios {
  (name, contents): (Str, Text) =
    each(("b.json", kiln.text()), ("notes.ppm", "Points to raise at the meeting\n"))
  with_tool(kiln, () => {
    write_file(name, contents)
    expect run_command("site.json {name}") == CommandResult {
      exit_code: 2,
      stderr: "plume: the map would overwrite {name}, which isn't a PPM\n",
    }

    expect read_file(name) == contents
  })
}

test "a file that can be written but not read is kept" with scenarios {
  contents = each("", "P6 of an older map", "Notes")
  with_tool(kiln, () => {
    write_file("map.ppm", contents)
    file_details.chmod("map.ppm", 0o200)
    run = run_command("site.json map.ppm")
    expect run.exit_code == 3 and run.stdout == ""
    expect read_file("map.ppm") == contents
  })
}

test "a map that can't be saved is reported" with scenarios {
  with_tool(kiln, () => {
    expect run_command("site.json none/map.ppm") == CommandResult {
      exit_code: 3,
      stderr: "plume: the map wasn't saved: \"none/map.ppm\": no such file or folder\n",
    }

    expect read_file_bytes("none/map.ppm") is none
  })
}
