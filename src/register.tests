import random
import ./samples { EventCount }

fn mistake_in(text: Str) -> Text {
  _ = parse(text) catch bad { return "{bad.line}: {bad.mistake.message()}" }
  "accepted"
}

test "reads a title, each kind of change and a note" {
  register = parse("""
    title: Canton of Au
    # A comment: it's skipped, as is a blank line.

    1850-01-01 found Au + Rüti bei Büren + Biel/Bienne
    1900-01-01 merge Au+Biel/Bienne->Au-Biel : decree 12: page 3
    1910-01-01 divide Au-Biel -> Au + Biel
    1920-01-01 rename Au -> Au (SG)
    1930-02-28 transfer Biel -> Au (SG)
    """)
  expect register.title == "Canton of Au"
  expect register.entries.map(entry => entry.kind) == Kind.all
  expect register.entries[0].to == ["Au", "Rüti bei Büren", "Biel/Bienne"]

  merger = register.entries[1]
  expect merger.line == 5 and "{merger.date}" == "1900-01-01"
  expect merger.from == ["Au", "Biel/Bienne"] and merger.to == ["Au-Biel"]
  expect merger.note == "decree 12: page 3"
}

test "a byte-order mark, CR LF, tabs and extra spaces make no difference" {
  expect parse("\u{feff} 1850-01-01\tfound  La\u{a0} Tour \r\n")
    == parse("1850-01-01 found La Tour")
}

test "a merger after a lone CR doesn't vanish into the note before it" {
  expect mistake_in("1850-01-01 found A + B: census\r1900-01-01 merge A + B -> C\r")
    == "1: the line has a line break that isn't LF or CR LF"
}

// Unicode's mandatory line breaks (UAX #14), apart from LF.
const odd_breaks = ["\r", "\u{b}", "\u{c}", "\u{85}", "\u{2028}", "\u{2029}"]

test "no line that an editor shows is read as part of the line before it" (
  seed: u32,
  count: EventCount,
) {
  text = "title: Au\n# The lake\n1850-01-01 found Egg\n{samples.register(seed, count)}"
  lines = text.lines()
  odd_break = odd_breaks[each(0..odd_breaks.size)]
  for line in 1..lines.size {
    (above, below) = (lines[..line].join("\n"), lines[line..].join("\n"))
    expect mistake_in("{above}{odd_break}{below}")
      == "{line}: the line has a line break that isn't LF or CR LF"

    // At either end of a line it hides nothing.
    expect parse("{above}{odd_break} \r\n {odd_break}{below}") == parse(text)
  }
}

test "a # anywhere among an entry's names is refused as a comment, and in a note it's text" (
  seed: u32,
  count: EventCount,
) {
  var rng = random.new(seed)
  for change in samples.changes(seed, count) {
    written = change.written()
    (start, end) =
      ("{change.date} {change.verb} ".size, written.find(':') else panic("it has a note"))
    comment =
      samples.one_of(["#", " # by decree", " # see: page 3", " # A -> B", " # a + a +"], edit rng)
    for at in [start, start + rng.below(end - start), end] {
      expect mistake_in("# The lake\n{written[..at]}{comment}{written[at..]}")
        == "2: a name can't contain #, and a comment needs a line of its own"
    }

    register = parse("title: Au{comment}\n{written}{comment}")
    expect register.title == "Au{comment}"
    expect register.entries.map(entry => entry.written()) == ["{written}{comment}"]
  }
}

test "a colon among an entry's names is refused, unless it begins a note as a writer would" (
  seed: u32,
  count: EventCount,
) {
  for change in samples.changes(seed, count).last_items(3) {
    written = change.written()
    (start, end) =
      ("{change.date} {change.verb} ".size, written.find(':') else panic("it has a note"))
    for at in start..=end {
      (head, rest) = (written[..at], written[at..])
      for text in ["{head}:{rest}", "{head}:{written[at..end]}"] {
        expect mistake_in("# The lake\n{text}")
          == if text.size == at + 1 or text[at + 1] == ' ' {
            mistake_in("# The lake\n{head}")
          } else {
            "2: a name can't contain a colon, and a note's colon needs a space after it"
          }
      }
    }
  }
}

test "any space may follow a note's colon, and later colons are text" {
  gap = each(" ", "\t", "\u{a0}")
  register =
    parse("title:S:t Anna\n#S:t Anna\n1850-01-01 found Au:{gap}at 10:30\n1850-01-01 found Egg:\r\n")
  expect register.title == "S:t Anna"
  expect register.entries.map(entry => entry.note) == ["at 10:30", ""]
}

// The samples' names end with a digit, which runs on into the next date.
test "no entry is lost in the names of the one before it, when a line break is missing" (
  seed: u32,
  count: EventCount,
) {
  var rng = random.new(seed)
  changes = samples.changes(seed, count)
  for change in changes {
    (first, _) = change.written().cut(':')
    next = changes[rng.below(changes.size)].written()
    seam = samples.one_of(["", " ", "\t", "\u{feff}", " + "], edit rng)
    gap = samples.one_of([" ", "  ", "\t", "\u{a0}", " \u{200b} "], edit rng)
    for second in [next[..], next.cut(':').0] {
      expect mistake_in("# The lake\n{first}{seam}{second.replace(" ", gap)}")
        == "2: the line seems to hold two entries"
    }
  }
}

test "a name is only refused for a date that has a whole verb just after it" {
  form = each("found *", "rename * -> Au", "merge Au + Egg -> *: a note")
  for name in [
    "1850-01-01 found",
    "Au (1850-01-01 merge)",
    "Zürich1850-01-01 divide, in part",
    "Au 1850-01\u{ad}-01 re\u{202c}name",
    "1850-01-01 1860-01-01 transfer",
  ] {
    expect mistake_in("1900-01-01 {form.replace("*", name)}")
      == "1: the line seems to hold two entries"
  }

  for name in [
    "Au 1850-01-01",
    "Au 1850-01-01 founded",
    "Au 1850-01-01 found\u{ad}ry",
    "Au 1850-01-01 merge2",
    "Au 1850-01-01 merge\u{301}",
    "Au 1850-01-01 merge\u{200c}r",
    "Au 1850-01-01 unfound",
    "Au 1850-01-01 not found",
    "Au 1850-02-30 found",
    "Au 1850 found",
    "Zürichberg found",
    "found 1850-01-01",
  ] {
    expect mistake_in("1900-01-01 {form.replace("*", name)}") == "accepted"
  }

  expect mistake_in("1900-01-01 found Au 1850-01-01 + found Egg") == "accepted"
}

test "a verb ends at a different place for parsing, for protecting and within a name" {
  (word, is_protected, is_second_entry) =
    each(("found+A", true, true), ("found2", true, false), ("founded", false, false))
  expect mistake_in("1850-01-01 {word}").ends_with("but found \"{word}\"")
  expect is_recognizable("1850-01-01 {word}") == is_protected
  expect mistake_in("1900-01-01 found Au 1850-01-01 {word}")
    == if is_second_entry { "1: the line seems to hold two entries" } else { "accepted" }
}

test "a comment after an invisible character is refused, but doesn't cost a register its protection" {
  text = "\u{200b}# Later changes\n1900-01-01 merge A + B -> C"
  expect mistake_in(text).starts_with("1: expected a date") and is_recognizable(text)
}

test "a note and the title keep their invisible characters, and a name keeps its joiners" {
  register = parse("title: A\u{ad}u\n1850-01-01 found Au + A\u{200c}u + A\u{200d}u: de\u{ad}cree")
  expect register.title == "A\u{ad}u" and register.entries[0].note == "de\u{ad}cree"
  expect register.entries[0].to == ["Au", "A\u{200c}u", "A\u{200d}u"]
}

test "of all characters, just the invisible ones make no difference to a name" {
  set_time_limit(120s)
  for code in 0..=0x10ffff {
    c = Char.of(u32(code)) else continue
    is_listed = samples.invisible_ranges.any(((first, last)) => first <= code <= last)
    expect (name_key("A{c}u") == name_key("Au")) == is_listed
    expect (without_invisibles("A{c}u") == "Au") == is_listed
    if is_listed {
      expect parse("1850-01-01 found {c}A{c}u{c}") == parse("1850-01-01 found Au")
    }
  }
}

test "a line that can't be read is named" {
  expect mistake_in("\n1900-02-29 found A")
    == `2: expected a date such as 1850-12-31, but found "1900-02-29"`
  expect mistake_in("1900-01-01 join A + B -> C")
    == `1: expected found, merge, divide, rename or transfer, but found "join"`
  expect mistake_in("1900-01-01 found A\u{1b}[2J") == "1: the line has a control character"
  expect mistake_in("title: A\ntitle: B") == "2: the register already has a title"
}

test "each kind takes its own number of names" {
  change = each(
    "found",
    "found A -> B",
    "found A +",
    "merge A -> B",
    "merge A + B",
    "merge A + B -> C + D",
    "divide A -> B",
    "divide A + B -> C + D",
    "rename A",
    "rename -> A",
    "rename A -> B -> C",
    "transfer A -> B + C",
  )
  expect parse("1900-01-01 {change}") fails BadLine { line: 1, mistake: :bad_form(_) }
}

test "a municipality can't be its own partner" {
  change =
    each("found a + A", "merge a + A -> B", "divide B -> a + A", "transfer a -> A", "rename A -> A")
  expect mistake_in("1900-01-01 {change}") == "1: A is named twice"
}

test "an entry is written as it's read" {
  line = each("1850-01-01 found A + B", "1900-01-01 merge A + B -> C: decree 12")
  expect parse(line).entries[0].written() == line
}
