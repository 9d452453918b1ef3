// How a run ends: which registers and requests are refused, and with which exit code. The other
// tests that run the real main are in scenes/.
import server/scenarios { CommandResult, read_file, run_command }
import ./scenes/expected { failure }
import ./scenes/registers { example, valley }
import ./scenes/tool { with_tool }

test "a register that's refused exits with 1, and leaves the output alone" with scenarios {
  with_tool(() => {
    late = "{valley}\n1930-01-01 transfer Wil -> Egg"
    expect run_command("compare - --to 1860-01-01 -o old", input: late)
      == failure(1, "line 4: Wil ended on 1900-01-01")
    expect read_file("old") == "an old file"
    expect run_command("compare -", input: "1850-01-01 merge A")
      == failure(1, `line 1: expected the form "merge A + B -> C"`)
    expect run_command("compare -", input: "# nothing") == failure(1, "the register has no entries")
    expect run_command("compare -", input: [0xfc]) == failure(1, "the register isn't UTF-8 text")
  })
}

test "an event just outside a municipality's span is refused" with scenarios {
  start = "1850-01-01 found Au + Egg + Moos"
  too_late = "{start}\n1900-01-01 merge Au + Egg -> Au\n1900-01-01 transfer Egg -> Moos\n"
  too_early = "{start}\n1900-01-01 merge Au + Egg -> Auegg\n1899-12-31 transfer Moos -> Auegg\n"
  with_tool(() => {
    expect run_command("compare - --to 1860-01-01", input: too_late)
      == failure(1, "line 3: Egg ended on 1900-01-01")
    expect run_command("draw -", input: too_early)
      == failure(1, "line 3: there's no Auegg until 1900-01-01, on line 2")
  })
}

test "a comment after an entry is refused" with scenarios {
  input = "1850-01-01 found Au + Egg\n1900-01-01 merge Au + Egg -> Au # by decree\n"
  with_tool(() => {
    expect run_command("compare -", input: input)
      == failure(1, "line 2: a name can't contain #, and a comment needs a line of its own")
  })
}

test "a colon in a name is refused" with scenarios {
  with_tool(() => {
    expect run_command("compare -", input: "1850-01-01 found Au + S:t Anna + Egg\n") == failure(
      1,
      "line 1: a name can't contain a colon, and a note's colon needs a space after it",
    )
  })
}

test "two entries on one line are refused" with scenarios {
  input = "1850-01-01 found Au + Egg\n1900-01-01 merge Au + Egg -> Auegg1850-01-01 found Moos\n"
  with_tool(() => {
    expect run_command("compare -", input: input)
      == failure(1, "line 2: the line seems to hold two entries")
  })
}

test "a name may have a date, and a note, a comment or the title an entry or a colon"
    with scenarios {
  input = """
    title:Au after 1850-01-01 found Au
    #1890-01-01 merge Au + Egg -> S:t Anna
    1850-01-01 found Au + Egg (until 1900-01-01):
    1900-01-01 merge Au + Egg (until 1900-01-01) -> Au: at 10:30, see 1850-01-01 found Au

    """
  with_tool(() => {
    expect run_command("compare -", input: input) == CommandResult {
      stdout: """
        Bracket 1
          On 1850-01-01: Au + Egg (until 1900-01-01)
            1900-01-01 merge Au + Egg (until 1900-01-01) -> Au: at 10:30, see 1850-01-01 found Au
          On 1900-01-01: Au

        """,
    }
  })
}

test "a request that can't be met exits with 2, and lost output with 3" with scenarios {
  with_tool(() => {
    expect run_command("compare x") == failure(2, `"x": no such file or folder`)
    expect run_command("compare valley --from 1900-01-02 --to 1900-01-01")
      == failure(2, "--from is after --to")
    expect run_command("compare valley --from 1849-12-31")
      == failure(2, "the register begins on 1850-01-01")
    expect run_command("compare valley --to 1849-12-31")
      == failure(2, "the register begins on 1850-01-01")
    expect run_command("compare valley -o ./valley")
      == failure(2, "--out would overwrite a register")
    expect run_command("compare valley --to 1900").exit_code == 2
    expect run_command("compare valley -o missing/out").exit_code == 3
  })
}

// Changes one byte of a register, or cuts the register off there.
test "a damaged register is drawn or refused" (position: u16, new_byte: u8?) with scenarios {
  var input = copy example
  index = Int(position) % input.size
  if new_byte is some(byte) { input[index] = byte } else { input.truncate(index) }
  with_tool(() => {
    ended = run_command("draw -", input: input)
    expect ended.exit_code == if ended.stdout.ends_with("</svg>\n") { 0 } else { 1 }
  })
}
