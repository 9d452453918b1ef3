// Reads a register: the office's list of dated changes, one on each line. This module only knows
// how a line is written. Which spellings are the same name is decided in spelling.stet, and whether
// a change could have happened in history.stet.
import time { Date }
import unicode
import ./spelling { is_invisible, is_joiner, name_key, single_spaced, without_invisibles }

pub table Kind | verb: Str  | form: Str {
  founding     | "found"    | "found A + B"
  merger       | "merge"    | "merge A + B -> C"
  division     | "divide"   | "divide A -> B + C"
  renaming     | "rename"   | "rename A -> B"
  transfer     | "transfer" | "transfer A -> B"
}

// One change, as it was written. `from` has the names before the arrow, and `to` those after it.
pub data Entry {
  line: Int,
  date: Date,
  kind: Kind,
  from: List<Text>,
  to: List<Text>,
  note: Text = "",
} where has_right_counts(kind, from.size, to.size)

pub data Register { title: Text?, entries: List<Entry> }

pub type Mistake =
  | bad_date(Text)
  | unknown_verb(Text)
  | bad_form(Kind)
  | named_twice(Text)
  | comment_in_name
  | colon_in_name
  | two_entries
  | control_character
  | odd_line_break
  | second_title

pub data BadLine { line: Int, mistake: Mistake }

pub fn Mistake.message(self) -> Text {
  match self {
    :bad_date(word) => "expected a date such as 1850-12-31, but found \"{word}\""
    :unknown_verb(word) => "expected found, merge, divide, rename or transfer, but found \"{word}\""
    :bad_form(kind) => "expected the form \"{kind.form}\""
    :named_twice(name) => "{name} is named twice"
    :comment_in_name => "a name can't contain #, and a comment needs a line of its own"
    :colon_in_name => "a name can't contain a colon, and a note's colon needs a space after it"
    :two_entries => "the line seems to hold two entries"
    :control_character => "the line has a control character"
    :odd_line_break => "the line has a line break that isn't LF or CR LF"
    :second_title => "the register already has a title"
  }
}

table has_right_counts(kind: Kind, from: Int, to: Int) -> Bool {
  :founding              | 0   | 1.. => true
  :merger                | 2.. | 1   => true
  :division              | 1   | 2.. => true
  :renaming or :transfer | 1   | 1   => true
  _                      | _   | _   => false
}

// Writes the entry as a line of a register.
pub fn Entry.written(self) -> Text {
  givers = if @from.is_empty() { "" } else { "{@from.join(" + ")} -> " }
  with_note("{@date} {@kind.verb} {givers}{@to.join(" + ")}", @note)
}

pub fn with_note(change: Str, note: Str) -> Text {
  if note.is_empty() { change } else { "{change}: {note}" }
}

fn lines_of(text: Str) -> List<Str> { text.trim_prefix("\u{feff}").lines() }

// An editor may show what follows one of these as a line of its own, so it can't pass for a space.
fn is_line_break(c: Char) -> Bool {
  c is '\n' | '\r' | '\u{b}' | '\u{c}' | '\u{85}' | '\u{2028}' | '\u{2029}'
}

fn has_inner_break(line: Str) -> Bool { unicode.trim(line).chars.any(is_line_break) }

// What a line is for. A blank line and a comment are both skipped.
type Role = skipped | title(Str) | entry

// The line has to be trimmed.
fn role_of(line: Str) -> Role {
  if line.is_empty() or line.starts_with("#") { return :skipped }
  if line.strip_prefix("title:") is some(title) { :title(title.trim()) } else { :entry }
}

// A date and a verb are read for three purposes, and each ends the verb at a different place.
type Purpose = parsing | protecting | finding_second_entry

fn Purpose.is_in_verb(self, c: Char) -> Bool {
  match self {
    // The verb is all that's before the next space, so that "found+A" is refused, and the
    // message quotes the whole word.
    :parsing => c != ' '
    // A slip such as "found+A" or "found2" mustn't cost a register its protection.
    :protecting => unicode.is_letter(c)
    // A name may have a date and then a word such as "merge2", but "(1850-01-01 merge)" is refused.
    :finding_second_entry => is_part_of_word(c)
  }
}

// An accent counts whether or not it was typed as a character of its own.
fn is_part_of_word(c: Char) -> Bool {
  unicode.is_letter(c)
    or unicode.is_digit(c)
    or is_joiner(c)
    or unicode.category(c) is :nonspacing_mark | :spacing_mark | :enclosing_mark
}

// Returns the word that stands where a verb should, and the text after it.
fn split_verb(text: Str, purpose: Purpose) -> (Str, Str) {
  unicode.split_prefix_where(text, c => purpose.is_in_verb(c))
}

fn kind_called(verb: Str) -> Kind? { Kind.all.first_where(kind => kind.verb == verb) }

// The kind of entry that begins here, if `day` is a date and `rest` begins with a verb.
fn kind_begun(day: Str, rest: Str, purpose: Purpose) -> Kind? {
  if Date.parse(day) is none { return none }
  kind_called(split_verb(rest, purpose).0)
}

// Whether it has a founding, or has entries and nothing foreign to a register. A register that
// `parse` refuses is still worth keeping, so this is more forgiving: it only looks at how the lines
// begin, ends them at any kind of line break, and trims invisible characters as well as spaces.
pub fn is_recognizable(text: Str) -> Bool {
  kinds = unicode.split_where(text, is_line_break)
    .map(line => unicode.trim_where(line, c => c.is_space() or is_invisible(c)))
    .filter(line => role_of(line) is :entry)
    .map(line => {
      (day, rest) = unicode.split_prefix_where(line, c => not c.is_space())
      kind_begun(day, unicode.trim(rest), :protecting)
    })

  kinds.has(Kind.founding) or (not kinds.is_empty() and kinds.all(kind => kind is not none))
}

// Whether there's one entry for each line that isn't blank, a comment or the title, in their order.
spec fn are_entries_of(entries: [Entry], lines: [Str]) -> Bool {
  (every at in 1..entries.size { entries[at - 1].line < entries[at].line })
    and (every entry in entries { 1 <= entry.line <= lines.size })
    and every index, written in lines {
      content = single_spaced(written)
      is_skipped = content.is_empty() or content.starts_with("#") or content.starts_with("title:")
      is_skipped != any entry in entries { entry.line == index + 1 }
    }
}

pub fn parse(text: Str) -> Register {
  claim if succeeds { are_entries_of(result.entries, lines_of(text)) }

  var register = Register { title: none, entries: [] }
  lines = lines_of(text)
  for index, written in lines {
    invariant are_entries_of(register.entries, lines[..index])

    line = index + 1
    if has_inner_break(written) { fail BadLine { line, mistake: :odd_line_break } }

    content = single_spaced(written)
    role = role_of(content)
    if role is not :skipped and content.chars.any(c => unicode.category(c) is :control) {
      fail BadLine { line, mistake: :control_character }
    }

    match role {
      :skipped => {}
      :title(title) => {
        if register.title is not none { fail BadLine { line, mistake: :second_title } }
        register.title = title
      }
      :entry => register.entries.push(parse_entry(line, content) catch mistake {
        fail BadLine { line, mistake }
      })
    }
  }

  register
}

// Reads a line such as "1893-01-01 merge A + B -> C: a note".
fn parse_entry(line: Int, content: Str) -> Entry {
  claim if succeeds { result.line == line }

  (change, note) = content.cut(':')
  (day, after_day) = change.cut(' ')
  date = Date.parse(day) else fail Mistake.bad_date(day)
  if note is some(text) and not (text.is_empty() or text.starts_with(" ")) {
    fail Mistake.colon_in_name
  }

  (verb, names) = split_verb(after_day else "", :parsing)
  kind = kind_called(verb) else fail Mistake.unknown_verb(verb)

  parties = without_invisibles(names)
  if parties.has('#') { fail Mistake.comment_in_name }
  if has_entry_within(parties) { fail Mistake.two_entries }

  (from, to) = match parties.cut_text("->") {
    (left, some(right)) => (parse_names(kind, left), parse_names(kind, right))
    (founded, none) => (List<Text>(), parse_names(kind, founded))
  }

  if not has_right_counts(kind, from.size, to.size) { fail Mistake.bad_form(kind) }
  if kind is :transfer and name_key(from[0]) == name_key(to[0]) { fail Mistake.named_twice(to[0]) }

  if kind is :renaming and from == to { fail Mistake.named_twice(to[0]) }
  Entry { line, date, kind, from, to, note: (note else "").trim() }
}

// Whether a date is followed by a verb, as when a line break is missing. The date may then be stuck
// to the end of a name.
fn has_entry_within(names: Str) -> Bool {
  words = unicode.words(names)
  for at in 1..words.size {
    day = words[at - 1].last_bytes("YYYY-MM-DD".size)
    if kind_begun(day, words[at], :finding_second_entry) is not none { return true }
  }

  false
}

fn parse_names(kind: Kind, list: Str) -> List<Text> {
  var names = List<Text>(), keys = Set<Text>()
  for part in list.split('+') {
    name = single_spaced(part)
    if name.is_empty() or name.contains("->") { fail Mistake.bad_form(kind) }
    if not keys.add(name_key(name)) { fail Mistake.named_twice(name) }
    names.push(name)
  }

  names
}
