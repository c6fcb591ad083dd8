// The plume command. Only this module reads or writes anything.
import cli
import io
import ./air_map
import ./image { Image, is_whole_ppm }
import ./poster
import ./report
import ./scenario

// Maps the smoke from several stacks at ground level, and prints each pollutant's peak.
data Options {
  scenario: cli.File,  // a JSON file with the wind and the stacks
  map: cli.File,       // the PPM picture to write
}

Options is cli.Cli { scenario as "SCENARIO", map as "MAP" }

const bad_input: u8 = 2
const lost_output: u8 = 3

// The only thing that the program ever writes to a file is a whole PPM.
claim before io.save(_, file, _) {
  any Image.to_ppm(picture) returned _ { is_whole_ppm(file, picture.width, picture.height) }
}

claim never uses files except [files.read, io.save]

// Says why the map mustn't be written there, if it mustn't.
fn clash(options: Options) -> LogLine? {
  if io.is_same_file(options.map.path(), options.scenario.path()) {
    return "the map would overwrite the scenario"
  }

  // The peaks would end up after the picture's last pixel.
  if io.is_same_file(options.map.path(), "/dev/stdout") {
    return "the map can't go to standard output, since the peaks are printed there"
  }

  none
}

fn main() -> u8 {
  options = cli.read<Options>("plume") catch e { return cli.report(e) }
  source = io.read(options.scenario.path()) catch e { return io.report(bad_input, "plume: {e}") }
  site = scenario.parse(source) catch e {
    return io.report(bad_input, "plume: {options.scenario}: {e}")
  }

  problem = clash(options) catch e {
    return io.report(lost_output, "plume: the map wasn't saved: {e}")
  }

  if problem is some(reason) { return io.report(bad_input, "plume: {reason}") }

  map = air_map.compute(site.stacks, site.wind, site.grid)
  io.save(options.map.path(), poster.draw(site, map).to_ppm()) catch e {
    return io.report(lost_output, "plume: the map wasn't saved: {e}")
  }

  io.write_stdout(report.peaks(site, map)) catch e {
    return io.report(lost_output, "plume: the peaks weren't printed: {e}")
  }

  0
}
