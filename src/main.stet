// The command: reads a register, replays it, and prints or saves the answer that answers.stet works
// out.
import cli
import io
import system
import time { Date }
import ./answers
import ./history { History }
import ./register
import ./spelling { TypedName }
import ./traces { Query }

// Traces municipalities through mergers, divisions, renamings and transfers of land.
type Command =
  // draw the lineages as SVG, with brackets around the groups that compare lists
  | draw(register: cli.FileOrDash, Options, Filter, Marking)
  // list the groups that cover the same land on two dates
  | compare(register: cli.FileOrDash, Options, Filter)
  // list what became of one village, or where it came from
  | trace(register: cli.FileOrDash, name: TypedName, Options, Way)

data Options {
  from: Date?,     // the earlier date, by default the register's first
  to: Date?,       // the later date, by default the register's last
  out: cli.File?,  // save to this file, and print nothing
}

data Filter {
  only: List<TypedName>,  // show just the lineage that has had this name
}

data Way {
  back: Bool,  // list where it came from
}

data Marking {
  trace: TypedName?,  // show this name's lineage too, and mark what trace follows
  back: Bool,         // mark where it came from
} where trace is not none or not back, "--back needs --trace"

Command is cli.Cli
Marking is cli.Cli { trace as "--trace NAME" }
Filter is cli.Cli { only as "--only NAME" }

Options is cli.Cli {
  from as "--from YYYY-MM-DD", to as "--to YYYY-MM-DD", out as "-o --out FILE"
}

// The ways that a run can fail. Each one holds the message for the user.
type Failure = refused(Text) | bad_request(Text) | write_failed(Text)

fn cannot_write(error: io.Error) -> Failure {
  :write_failed("can't write the output: {error.text()}")
}

fn read_register(file: cli.FileOrDash) -> register.Register {
  bytes = io.reader_or_stdin(file.path()).read_all() catch e { fail Failure.bad_request("{e}") }
  text = bytes.utf8() else fail Failure.refused("the register isn't UTF-8 text")
  register.parse(text) catch bad {
    fail Failure.refused("line {bad.line}: {bad.mistake.message()}")
  }
}

fn replay(entries: [register.Entry]) -> History {
  if entries.is_empty() { fail Failure.refused("the register has no entries") }
  history.replay(entries) catch refusal {
    fail Failure.refused("line {refusal.line}: {refusal.message()}")
  }
}

fn Filter.names(self) -> List<Text> { @only.map(name => name.spelled) }

fn make_query(name: TypedName, is_back: Bool) -> Query {
  Query { name: name.spelled, direction: if is_back { :back } else { :forward } }
}

fn answer(command: Command, options: Options, title: Str?, past: History) -> Text {
  period = answers.choose_period(past, options.from, options.to)
  match command {
    :compare(_, _, filter) => answers.compare(past, period, filter.names())
    :trace(_, name, _, way) => answers.trace(past, period, make_query(name, way.back))
    :draw(_, _, filter, marking) => {
      query = marking.trace.map(name => make_query(name, marking.back))
      answers.draw(title, past, period, filter.names(), query)
    }
  }
}

// Only a regular file is read, since reading a pipe or a terminal would wait for input.
fn holds_register(path: Path) -> Bool {
  io.stat(path)?.kind == :file and register.is_recognizable(io.read(path).utf8_lossy())
}

// A register that's piped in could have come from any file, so this goes by what the output holds.
fn refuse_overwriting(out: Path) {
  is_register = holds_register(out) catch e { fail cannot_write(e) }
  if is_register { fail Failure.bad_request("--out would overwrite a register") }
}

fn run(command: Command) {
  (file, options) = match command {
    :draw(named, given, _, _) | :compare(named, given, _) | :trace(named, _, given, _) =>
      (named, given)
  }

  if options.out is some(out) { refuse_overwriting(out.path()) }
  records = read_register(file)
  past = replay(records.entries)
  output = answer(command, options, records.title, past) catch bad {
    fail Failure.bad_request(bad.message)
  }

  // Reading and drawing can take long, and a register may have been saved there meanwhile.
  if options.out is some(out) { refuse_overwriting(out.path()) }
  io.save_or_print(options.out?.path(), add => add(output)) catch e { fail cannot_write(e) }
}

// Prints the message on standard error, with any control characters escaped, and returns the code.
fn report_error(exit_code: u8, message: Str) -> u8 {
  io.report(exit_code, "lineage: {system.unquoted_line(message)}")
}

fn main() -> u8 {
  command = cli.read<Command>("lineage") catch e { return cli.report(e) }
  run(command) catch failure {
    return match failure {
      :refused(message) => report_error(1, message)
      :bad_request(message) => report_error(2, message)
      :write_failed(message) => report_error(3, message)
    }
  }

  0
}
