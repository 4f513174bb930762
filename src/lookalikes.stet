// Names that could pass for others. Only new names are held to this, so it mustn't go in a saved
// type, or accounts and villages from earlier releases would no longer open.
import unicode
import server/account

pub const rule: Literal = "a name can't have invisible characters, two spaces in a row or a double of an ASCII character, or mix Latin letters with Cyrillic or Greek"

pub fn is_disguised(name: Str) -> Bool {
  has_invisible_character(name)
    or name.contains("  ")
    or name.chars.any(it => ascii_doubles.has(it))
    or mixes_alphabets(name)
}

// To Unicode, these are the same text as K, a semicolon and a backtick.
const ascii_doubles: List<Char> = ['\u{212a}', '\u{37e}', '\u{1fef}']

// The null notehead and the two blank hieroglyphs, which the library takes for visible.
const blank_characters: List<Char> = ['\u{1d159}', '\u{13441}', '\u{13442}']

// `is_visible_name` lets a joiner through in some scripts, and refuses a space at either end, which
// a place's name may have.
fn has_invisible_character(name: Str) -> Bool {
  not account.is_visible_name(name.trim_chars(" "))
    or name.chars.any(it => unicode.is_default_ignorable(it) or it.is_unsafe_to_print())
    or name.chars.any(it => blank_characters.has(it))
}

fn mixes_alphabets(name: Str) -> Bool {
  scripts = name.chars.filter(unicode.is_letter).map(unicode.script)
  scripts.has(:latin) and (scripts.has(:cyrillic) or scripts.has(:greek))
}
