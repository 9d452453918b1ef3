// What the scenes share. A scene runs the real main on a simulated machine, and each file of them
// in this folder has one subject.
import server/scenarios { CommandResult, read_file, run_command, write_file }
import ../main
import ../paint
import ../viewer
import ./registers { valley }

pub fn with_tool(scene: fn()) {
  scenarios.run(
    main.main,
    autostart: false,
    files: [("valley", valley), ("old", "an old file")],
    scene,
  )
}

pub fn failure(exit_code: u8, message: Str) -> CommandResult {
  CommandResult { exit_code, stderr: "lineage: {message}\n" }
}

pub fn on_no_day(name: Str, earlier: Str, later: Str, given: Str) -> CommandResult {
  days = "on any day from {earlier} to {later}"
  failure(2, "no municipality is called {name} {days}, and the name was first given on {given}")
}

pub fn saved_band(register_text: Str, options: Str = "") -> viewer.Band {
  write_file("reg", register_text)
  expect run_command("draw reg {options} -o out.svg") == CommandResult {}
  source = read_file("out.svg") else panic("it was saved")
  paint.expect_visible(source)
  page = viewer.view(source)
  expect page.bands.size == 1
  page.bands[0]
}
