// README.md's example runs as it's shown.
import server/scenarios { CommandResult, read_file, run_command, write_file }
import ./tool { with_tool }

const readme: [u8] = embed "../../README.md"
const example: [u8] = embed "../../examples/au.txt"

// Whether README.md has this text as an indented block, with nothing more in that block.
fn is_shown(text: Str) -> Bool {
  block = text.lines().map(line => if line.is_empty() { "\n" } else { "    {line}\n" }).join("")
  readme.contains("\n\n{block}\n") and not readme.contains("\n\n{block}\n    ")
}

test "README.md shows the example's register, and all that each command prints" with scenarios {
  expect is_shown(example.utf8_lossy())
  with_tool(() => {
    write_file("examples/au.txt", example)
    write_file("tmp/au.svg", "")
    commands = readme.utf8_lossy()
      .lines()
      .filter_map(line => line.strip_prefix("    $ tmp/lineage ").map(rest => copy rest))
    expect commands.size == 3
    for command in commands {
      ended = run_command(command)
      expect ended == CommandResult { stdout: ended.stdout }
      expect is_shown("$ tmp/lineage {command}\n{ended.stdout}")
    }

    expect read_file("tmp/au.svg") is some(source) and source.contains("2 lineages, 2 brackets")
  })
}
