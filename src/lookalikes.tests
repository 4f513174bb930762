// Every character that has this Unicode property.
fn characters_with(property: Str) -> List<Char> {
  bounds = unicode.property_ranges(property) else panic("Unicode has this property")
  var found = List<Char>()
  for range in bounds.chunks(2) {
    for code in range[0]..=range[1] { found.push(Char.of(u32(code)) else continue) }
  }

  found
}

fn letters_of(script: Str) -> List<Char> { characters_with(script).filter(unicode.is_letter) }

test "any invisible character is a disguise, wherever it is and whatever the script" {
  hidden = characters_with(each("Default_Ignorable_Code_Point", "White_Space", "Cc")) + ['\u{2800}']
  letter = each("a", "\u{633}", "\u{915}")
  for it in hidden.filter(it => it != ' ') {
    expect ["{it}", "{it}{letter}", "{letter}{it}{letter}", "{letter}{it}"].all(
      name => is_disguised(name)
    )
  }
}

test "any Cyrillic or Greek letter is a disguise beside any Latin one, and none is by itself" {
  for letter in letters_of("Cyrillic") + letters_of("Greek") {
    expect is_disguised("{letter}nn") and not is_disguised("{letter} 2")
  }

  for letter in letters_of("Latin") {
    expect is_disguised("Анна {letter}") and not is_disguised("ann{letter}")
  }
}

test "accents, signs, spaces and other mixtures of scripts are no disguise" {
  expect not is_disguised(
    each("Zoe\u{308}", "O'Neil-2", " the Inn ", "ann 山田", "Анна Σοφία", "🔔")
  )
}
