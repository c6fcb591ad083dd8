// These tests run the real main on a simulated machine, and so do those in end_to_end/. The ones
// here are about what it refuses.
import server/scenarios { CommandResult, read_file_bytes, run_command, write_file }
import ./end_to_end/site_files { SiteFile, kiln }

// The machine starts with the scenario in site.json.
pub fn with_tool(given: SiteFile, scene: fn()) {
  scenarios.run(main, autostart: false, files: [("site.json", given.text())], scene)
}

// Expects a run to succeed, and to print just these lines.
pub fn expect_printed(given: SiteFile, lines: [Text]) {
  with_tool(given, () => {
    expect run_command("site.json map.ppm") == CommandResult { stdout: lines.join("\n") + "\n" }
  })
}

test "a mistake in the command is refused, and help isn't a mistake" with scenarios {
  with_tool(kiln, () => {
    for wrong in ["", "site.json", "site.json map.ppm more", "site.json map.ppm --fast"] {
      run = run_command(wrong)
      expect run.exit_code == 2 and run.stdout == "" and run.stderr.starts_with("plume: ")
    }

    help = run_command("site.json map.ppm --help")
    expect help.exit_code == 0 and help.stdout.starts_with("usage: plume SCENARIO MAP")
    expect read_file_bytes("map.ppm") is none
  })
}

test "a scenario that's missing or wrong is refused" with scenarios {
  with_tool(kiln, () => {
    expect run_command("none.json map.ppm")
      == CommandResult { exit_code: 2, stderr: "plume: \"none.json\": no such file or folder\n" }

    write_file("site.json", kiln.text().replace("180", "400"))
    expect run_command("site.json map.ppm") == CommandResult {
      exit_code: 2,
      stderr: "plume: site.json: \"wind.from\": must be from 0 to 360 degrees\n",
    }

    expect read_file_bytes("map.ppm") is none
  })
}

test "a grid with a misspelled field or too many cells is refused" with scenarios {
  (grid, named): (Str, Str) = each(
    (`{"cell_size": 50, "rotaton": 20}`, "rotaton"),
    (`{"cell_size": 2, "downwind": 4001}`, "cell_size"),
  )

  with_tool(SiteFile { ..kiln, grid }, () => {
    run = run_command("site.json map.ppm")
    expect run.exit_code == 2 and run.stdout == "" and run.stderr.contains(named)
    expect read_file_bytes("map.ppm") is none
  })
}

test "a place with a blank name is refused, and so is a 51st" with scenarios {
  with_tool(kiln, () => {
    blank: List<Text> = [`{"name": "School", "x": 800, "y": 0}`, `{"name": "  ", "x": 900, "y": 0}`]
    houses = List.filled_by(51, i => "\{\"name\": \"House {i + 1}\", \"x\": {i + 1}00, \"y\": 0}")
    for (places, complaint) in [
      (blank, `"places[1].name": can't be blank`),
      (houses, `"places": can list at most 50`),
    ] {
      write_file("site.json", SiteFile { ..kiln, places }.text())
      expect run_command("site.json map.ppm")
        == CommandResult { exit_code: 2, stderr: "plume: site.json: {complaint}\n" }
    }

    expect read_file_bytes("map.ppm") is none
  })
}
