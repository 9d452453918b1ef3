// What -o may replace, and what happens when the output can't be written.
import random
import sim
import server/scenarios {
  CommandResult, check_all_or_nothing, main_host, read_file, read_file_bytes, run_command,
  start_command, write_file,
}
import ../samples { EventCount }
import ./expected { failure }
import ./registers { valley }
import ./tool { with_tool }

test "a register that's piped in isn't overwritten" with scenarios {
  with_tool(() => {
    ended = run_command("draw - -o valley", input: valley)
    expect read_file("valley") == valley and ended.exit_code == 2
  })
}

test "a register with a typo isn't overwritten, but an earlier listing is" with scenarios {
  with_tool(() => {
    kept = "1850-01-01 found A\nBAD\n"
    write_file("reg", kept)
    expect run_command("draw - -o reg", input: "1850-01-01 found A\n")
      == failure(2, "--out would overwrite a register")
    expect read_file("reg") == kept

    write_file("reg", "1850-01-01 found Au + Egg\n1900-01-01 merge Au + Egg -> Au\n")
    write_file(
      "out.txt",
      """
        Bracket 1
          On 1850-01-01: Au + Egg
            1900-01-01 merge Au + Egg -> Au
          On 1900-01-01: Au

        """,
    )
    expect run_command("compare reg -o out.txt") == CommandResult {}
  })
}

// The program can't see where piped text came from, and it may have been changed on the way.
test "a run can replace an earlier output, but never a file that its register came from" (
  seed: u32,
  count: EventCount,
) with scenarios {
  set_time_limit(120s)
  kept = samples.register(seed, count)
  command = each("compare", "draw")
  (operand, input) = match each(0..4) {
    0 => ("kept", "")
    1 => ("-", copy kept)
    2 => ("-", "{kept}{valley}")
    else => ("-", kept.replace("decree", "law").replace("\n", "\r\n"))
  }

  with_tool(() => {
    write_file("kept", kept)
    ended = run_command("{command} {operand} -o kept", input: input)
    expect read_file("kept") == kept and ended.exit_code == 2

    for _ in 0..2 {
      expect run_command("{command} {operand} -o old", input: input) == CommandResult {}
    }
  })
}

// One line begins as a founding does, and the rest of the file is any bytes at all.
test "a file that has a founding is never replaced, whatever else it holds" (
  seed: u32,
  above: List<u8>,
  below: List<u8>,
) with scenarios {
  set_time_limit(120s)
  var rng = random.new(seed)
  line_break = samples.one_of(["\n", "\r\n", "\r", "\u{c}", "\u{85}", "\u{2028}"], edit rng)
  indent = samples.one_of(["", "  ", "\t", "\u{a0}", "\u{feff}", "\u{200e} ", "\u{202a}"], edit rng)
  gap = samples.one_of([" ", "  ", "\t", "\u{a0}"], edit rng)
  rest = samples.one_of([" A", " A +", "\tA # B", ": census", "\n"], edit rng)
  founding = "{indent}{samples.new_year(rng.below(10_000))}{gap}found{rest}"
  command = samples.one_of(["compare", "draw"], edit rng)
  with_tool(() => {
    for kept in [concat([founding, below]), concat([above, line_break, founding, below])] {
      write_file("kept", kept)
      expect run_command("{command} valley -o kept")
        == failure(2, "--out would overwrite a register")
      expect read_file_bytes("kept") == kept
    }
  })
}

test "a register without its foundings is kept, however its names are written" with scenarios {
  result = each("C", "C # by decree", "\u{ad}", "")
  kept = "title: Au\n# Later changes\n\n1900-01-01 merge A + B -> {result}\n"
  with_tool(() => {
    write_file("kept", kept)
    expect run_command("compare valley -o kept").exit_code == 2 and read_file("kept") == kept
  })
}

test "a list of later changes is kept, even if it has a line that would be refused" with scenarios {
  kept = """
    title: Later changes
    # The foundings are in another file.

      1900-01-01 merge Au + Egg -> Au
    1910-01-01 rename Au -> S:t Anna

    """
  with_tool(() => {
    write_file("changes", kept)
    expect run_command("trace - Au -o changes", input: "1850-01-01 found Au + Egg\n")
      == failure(2, "--out would overwrite a register")
    expect read_file("changes") == kept
  })
}

test "a file that only mentions a founding is replaced" with scenarios {
  mention = each(
    "# 1850-01-01 found A",
    "On 1850-01-01 found A",
    "1850-01-01 founded A",
    "1850-01-01\nfound A",
    "1850 found A",
    "Bracket 1\n    1900-01-01 rename A -> B: 1850-01-01 found A",
  )
  with_tool(() => {
    write_file("old", mention)
    expect run_command("compare valley -o old") == CommandResult {}
  })
}

// As in `cat valley | tee old | lineage draw - -o old`.
test "a register that's saved while the input arrives isn't overwritten" with scenarios {
  with_tool(() => {
    running = start_command("draw - -o old")
    expect running.wait_for_exit(1s) is none
    write_file("old", valley)
    running.type_text(valley)
    running.close_input()
    expect running.wait_for_exit(1m) == 2 and read_file("old") == valley
  })
}

// Before each file operation in turn, a new register becomes both the input and the output.
test "a register that's there before the input has been read is never replaced" with scenarios {
  operation = each(1..=40)
  with_tool(() => {
    listing = run_command("compare valley").stdout
    newer = "1850-01-01 found Ulm"
    (_, saved) = sim.pause_at_file_operation(
      operation,
      1m,
      () => run_command("compare valley -o old"),
      _ => for path in ["valley", "old"] { write_file(path, newer) },
    )

    if operation == 40 { expect saved is none }  // So no operation was left out.

    // Only a run that had already read the old register may have been too late to see the new one.
    expect read_file("old") == newer or read_file("old") == listing
  })
}

test "an output in a missing folder exits with 3" with scenarios {
  with_tool(() => {
    ended = run_command("draw - -o missing/out.svg", input: "1850-01-01 found Au + Egg\n")
    expect ended.exit_code == 3 and ended.stdout == ""
    expect ended.stderr.contains("can't write the output")
  })
}

test "an output that's denied exits with 3" with scenarios {
  with_tool(() => {
    main_host().edit_disk(disk => { disk.denied = ["old"] })
    expect run_command("compare valley -o old").exit_code == 3
  })
}

test "whatever fails, the saved file is the old one or the new one" with scenarios {
  with_tool(() => check_all_or_nothing("compare valley -o old"))
}

// The register is piped in, so every call on the disk is for the output.
test "whichever call on the output fails, it's saved or the exit code is 3" with scenarios {
  failing_call = each(0..40)
  with_tool(() => {
    main_host().edit_disk(disk => { disk.failing_calls = [failing_call] })
    ended = run_command("compare - -o old", input: valley)
    if ended.stderr.is_empty() {
      expect ended.exit_code == 0
      expect read_file("old") == run_command("compare -", input: valley).stdout
    } else {
      expect ended.exit_code == 3 and ended.stderr.contains("can't write the output")
    }
  })
}
