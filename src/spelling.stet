// Decides which spellings are the same name, and in what order names are listed.
import unicode

// Two spellings name the same municipality if they have the same key.
pub fn name_key(name: Str) -> Text { unicode.name_key(single_spaced(name)) }

// Names are listed in the order of this key. Accents only decide between names that are otherwise
// the same.
pub fn listing_key(name: Str) -> (Text, Text) {
  accented = unicode.nfd(name_key(name))
  (unicode.split_where(accented, is_accent).join(""), accented)
}

// A mark that belongs to one script, such as a Hindi vowel sign, is part of the spelling.
fn is_accent(c: Char) -> Bool {
  unicode.category(c) is :nonspacing_mark and unicode.script(c) is :inherited
}

// Text that's copied from elsewhere often has these, and they're no part of a name.
pub fn is_invisible(c: Char) -> Bool {
  unicode.is_default_ignorable(c) and not is_joiner(c) and not is_variation_selector(c)
}

// These two kinds can be part of a spelling.
pub fn is_joiner(c: Char) -> Bool { c is '\u{200c}' | '\u{200d}' }

fn is_variation_selector(c: Char) -> Bool {
  c is '\u{180b}'..='\u{180d}' | '\u{180f}' | '\u{fe00}'..='\u{fe0f}' | '\u{e0100}'..='\u{e01ef}'
}

pub fn without_invisibles(text: Str) -> Text { unicode.split_where(text, is_invisible).join("") }

pub fn single_spaced(text: Str) -> Text { unicode.words(text).join(" ") }
