// The plume command. Only this module reads or writes anything.
import cli
import io
import ./air_map
import ./report
import ./scenario

// Maps the smoke from several stacks at ground level, and prints each pollutant's peak.
data Options {
  scenario: cli.File,  // a JSON file with the wind and the stacks
}

Options is cli.Cli { scenario as "SCENARIO" }

const bad_input: u8 = 2
const lost_output: u8 = 3

fn main() -> u8 {
  options = cli.read<Options>("plume") catch e { return cli.report(e) }
  source = io.read(options.scenario.path()) catch e { return io.report(bad_input, "plume: {e}") }
  site = scenario.parse(source) catch e {
    return io.report(bad_input, "plume: {options.scenario}: {e}")
  }

  map = air_map.compute(site.stacks, site.wind, site.grid)
  io.write_stdout(report.peaks(site, map)) catch e {
    return io.report(lost_output, "plume: the peaks weren't printed: {e}")
  }

  0
}
