// What the scenes share. A scene runs the real main on a simulated machine, and each file of them
// in this folder has one subject.
import server/scenarios { CommandResult, read_file, run_command, write_file }
import ../main
import ../paint
import ../viewer
import ./expected { Question }
import ./registers { valley }

pub fn with_tool(scene: fn()) {
  scenarios.run(
    main.main,
    autostart: false,
    files: [("valley", valley), ("old", "an old file")],
    scene,
  )
}

// Saves a picture of one shelf, expects all of it to be visible, and reads it back.
pub fn saved_band(register_text: Str, options: Str = "") -> viewer.Band {
  write_file("reg", register_text)
  expect run_command("draw reg {options} -o out.svg") == CommandResult {}
  source = read_file("out.svg") else panic("it was saved")
  paint.expect_visible(source)
  page = viewer.view(source)
  expect page.bands.size == 1
  page.bands[0]
}

// Returns what the command prints, and expects it to succeed.
pub fn ask(question: Question, command: Str) -> Text {
  ended = run_command("{command} - {question.options}", input: question.input)
  expect ended.exit_code == 0 and ended.stderr == ""
  ended.stdout
}
