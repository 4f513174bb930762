// Every character that has this Unicode property.
fn characters_with(property: Str) -> List<Char> {
  bounds = unicode.property_ranges(property) else panic("Unicode has this property")
  var found = List<Char>()
  for range in bounds.chunks(2) {
    for code in range[0]..=range[1] { found.push(Char.of(u32(code)) else continue) }
  }

  found
}

fn letters_of(script: Str) -> List<Char> { characters_with(script).filter(unicode.is_letter) }

// These are drawn as empty space, though no Unicode property says so.
const drawn_blank: List<Char> = ['\u{2800}', '\u{1d159}', '\u{13441}', '\u{13442}']

test "any invisible character is a disguise, wherever it is and whatever the script" {
  hidden = characters_with(each("Default_Ignorable_Code_Point", "White_Space", "Cc")) + drawn_blank
  letter = each("a", "\u{633}", "\u{915}")
  for it in hidden.filter(it => it != ' ') {
    expect ["{it}", "{it}{letter}", "{letter}{it}{letter}", "{letter}{it}"].all(
      name => is_disguised(name)
    )
  }
}

test "any Cyrillic or Greek letter is a disguise beside any Latin one, and none is by itself" {
  for letter in letters_of("Cyrillic") + letters_of("Greek") {
    expect is_disguised("{letter}nn") and not is_disguised("{letter} 2")
  }

  for letter in letters_of("Latin") {
    expect is_disguised("Анна {letter}")
    expect is_disguised("ann{letter}") == (letter == '\u{212a}')  // The Kelvin sign is a K.
  }
}

test "any character that Unicode treats as the same text as plain ASCII is a disguise" {
  set_time_limit(120s)
  for code in 0x80..=0x10ffff {
    it = Char.of(u32(code)) else continue
    if unicode.nfd("{it}").is_ascii() { expect is_disguised("{it}") and is_disguised("山{it}田") }
  }
}

type Gap = Int where 0 <= it <= 3
type Gaps = List<Gap> where 2 <= it.size <= 5

// A web page shows any run of spaces as one.
test "a name's spaces are a disguise just if a web page would show fewer" (gaps: Gaps) {
  name = gaps.map(gap => " ".repeat(gap)).join("a")
  expect is_disguised(name) == gaps.any(gap => gap > 1)
}

test "accents, signs, spaces and other mixtures of scripts are no disguise" {
  expect not is_disguised(
    each("Zoe\u{308}", "O'Neil-2", " the Inn ", "ann 山田", "Анна Σοφία", "🔔")
  )
}
