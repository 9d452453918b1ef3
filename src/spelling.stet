// Decides which spellings are the same name, and in what order names are listed.
import unicode

// A name from the command line, as a message repeats it: just as it was typed, except that it has
// no invisible characters.
pub type TypedName { pub readonly spelled: Text }

pub TypedName is Shown {
  fn text(self) -> Text { @spelled }
}

pub TypedName is FromText {
  fn read(text: Str) -> TypedName? { TypedName { spelled: without_invisibles(text) } }
}

// Two spellings name the same municipality if they have the same key.
pub fn name_key(name: Str) -> Text {
  // Keys are made very often, and most names can do without the copies that tidying makes.
  if is_tidy(name) { return unicode.name_key(name) }
  unicode.name_key(single_spaced(without_invisibles(name)))
}

// A space at either end does no harm, since `unicode.name_key` drops it.
fn is_tidy(name: Str) -> Bool {
  not name.contains("  ") and name.chars.all(c => c == ' ' or not (c.is_space() or is_invisible(c)))
}

// Names are listed in the order of this key. Accents only decide between names that are otherwise
// the same.
pub fn listing_key(name: Str) -> (Text, Text) {
  accented = unicode.nfd(name_key(name))
  (unicode.split_where(accented, is_accent).join(""), accented)
}

// A mark that belongs to one script, such as a Hindi vowel sign, is part of the spelling.
fn is_accent(c: Char) -> Bool {
  unicode.category(c) is :nonspacing_mark and unicode.script(c) is :inherited
}

// Text that's copied from elsewhere often has these, and they're no part of a name.
pub fn is_invisible(c: Char) -> Bool {
  unicode.is_default_ignorable(c) and not is_joiner(c) and not is_variation_selector(c)
}

// These two kinds can be part of a spelling.
pub fn is_joiner(c: Char) -> Bool { c is '\u{200c}' | '\u{200d}' }

fn is_variation_selector(c: Char) -> Bool {
  c is '\u{180b}'..='\u{180d}' | '\u{180f}' | '\u{fe00}'..='\u{fe0f}' | '\u{e0100}'..='\u{e01ef}'
}

pub fn without_invisibles(text: Str) -> Text { unicode.split_where(text, is_invisible).join("") }

pub fn single_spaced(text: Str) -> Text { unicode.words(text).join(" ") }
