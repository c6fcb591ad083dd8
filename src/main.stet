// The plume command. Only this module reads or writes anything.
import cli
import io
import ./air_map { AirMap }
import ./image { Image, is_whole_ppm }
import ./place_report
import ./poster
import ./report
import ./scenario { Scenario }

// Maps the smoke from several stacks at ground level, and prints each pollutant's peak and what
// reaches each place.
data Options {
  scenario: cli.File,  // a JSON file with the wind and the stacks
  map: cli.File,       // the PPM picture to write
}

Options is cli.Cli { scenario as "SCENARIO", map as "MAP" }

const bad_input: u8 = 2
const lost_output: u8 = 3

// The only thing that the program ever writes to a file is a whole PPM.
claim before io.save(_, file, _) {
  any Image.to_ppm(picture) returned _ { is_whole_ppm(file, picture.width, picture.height) }
}

// It was read from the file that the command line names.
spec fn is_given_scenario(site: Scenario) -> Bool {
  any cli.read<Options>(_, _, _, _, _) returned options {
    any io.read(path, _) returned contents {
      path == options.scenario.path() and any scenario.parse(source) returned parsed {
        source == contents and identical(parsed, site)
      }
    }
  }
}

// It was computed from all of the scenario's stacks and places, in its wind and on its grid.
spec fn is_map_of(map: AirMap, site: Scenario) -> Bool {
  any air_map.compute(stacks, wind, grid, places) returned computed {
    identical(computed, map)
      and identical(stacks, site.stacks)
      and identical(wind, site.wind)
      and identical(grid, site.grid)
      and identical(places, site.places)
  }
}

// What's saved is the picture of that scenario's map, and what's printed is that map's peaks and
// then the lines about that scenario's places.
claim before io.save(_, file, _) {
  any poster.draw(site, map) returned picture {
    is_given_scenario(site) and is_map_of(map, site) and file == picture.to_ppm()
  }
}

claim before io.write_stdout(printed) {
  any report.peaks(site, map) returned peaks {
    any place_report.lines(listed) returned places {
      is_given_scenario(site)
        and is_map_of(map, site)
        and identical(listed, site)
        and printed == peaks.bytes + places.bytes
    }
  }
}

// The picture goes where it was asked for, and only once that's known not to be the scenario.
claim before io.save(path, _, _) {
  any cli.read<Options>(_, _, _, _, _) returned options {
    path == options.map.path() and io.is_same_file(path, options.scenario.path()) returned false
  }
}

// Whatever is saved, it never replaces a file that has something other than a PPM in it.
claim before io.save(path, _, _) {
  any io.stat(looked_at) returned found {
    looked_at == path
      and if found is some(stat) and stat.kind == :file {
        every contents: List<u8> {
          if io.holds(path.display(), contents) {
            contents.is_empty() or contents.starts_with("P6")
          }
        }
      }
  }
}

claim never uses files except [files.read, io.save]
claim never uses Stdout except [cli.read, cli.report, io.write_stdout]

// Says why the map mustn't be written there, if it mustn't.
fn clash(options: Options) -> LogLine? {
  if io.is_same_file(options.map.path(), options.scenario.path()) {
    return "the map would overwrite the scenario"
  }

  // The peaks would end up after the picture's last pixel.
  if io.is_same_file(options.map.path(), "/dev/stdout") {
    return "the map can't go to standard output, since the peaks are printed there"
  }

  none
}

// Whether it's a file that has something other than a PPM in it. A pipe or a device isn't read,
// since that could wait for ever, or take what was meant for someone else.
fn has_other_contents(path: Path) -> Bool {
  if io.stat(path)?.kind != :file { return false }

  var start: [u8; 2] = [0; 2]
  size = io.open(path).read_at(0, edit start)
  size > 0 and start[..size] != "P6".bytes
}

fn main() -> u8 {
  // A run that succeeds has saved the picture and printed the peaks. One that only gives help ends
  // inside `cli.read`.
  claim if result == 0 { io.save returned _ and io.write_stdout returned _ }

  // The scenario is read once, so the picture and the peaks can't be of two versions of it.
  claim io.read.calls.size <= 1 and scenario.parse.calls.size <= 1

  options = cli.read<Options>("plume") catch e { return cli.report(e) }
  source = io.read(options.scenario.path()) catch e { return io.report(bad_input, "plume: {e}") }
  site = scenario.parse(source) catch e {
    return io.report(bad_input, "plume: {options.scenario}: {e}")
  }

  problem = clash(options) catch e {
    return io.report(lost_output, "plume: the map wasn't saved: {e}")
  }

  if problem is some(reason) { return io.report(bad_input, "plume: {reason}") }

  map = air_map.compute(site.stacks, site.wind, site.grid, site.places)
  file = poster.draw(site, map).to_ppm()
  {
    // This comes last, since a large map takes long enough for someone to save a file meanwhile.
    if has_other_contents(options.map.path()) {
      return io.report(bad_input, "plume: the map would overwrite {options.map}, which isn't a PPM")
    }

    io.save(options.map.path(), file)
  } catch e {
    return io.report(lost_output, "plume: the map wasn't saved: {e}")
  }

  io.write_stdout(report.peaks(site, map) + place_report.lines(site)) catch e {
    return io.report(lost_output, "plume: the peaks weren't printed: {e}")
  }

  0
}
