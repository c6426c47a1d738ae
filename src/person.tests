test "a language is the same however it's typed" {
  ana = Person("  Ana   María ", "SPANISH, spanish,, swiss   german ", "franc\u{327}ais")
  expect ana.name == "Ana María"
  expect ana.speaks == ["Spanish", "Swiss German"] and ana.practices == ["Français"]
  expect ana.lists("Spanish") and ana.lists("Français") and not ana.lists("German")
  expect ana.is_named("ANA MARÍA") and not ana.is_named("Ana")
}

test "someone may come only to help, or only to practice" {
  expect Person("Ana", "Spanish", "").practices.is_empty()
  expect Person("Ana", "", "日本語").practices == ["日本語"]
}

test "a beginner's language counts as practiced, once, even if it isn't listed as that" {
  mei = Person("Mei", "English", each("French", "French, SPANISH"), " spanish,, Spanish")
  expect mei.practices == ["French", "Spanish"] and mei.beginner_in == ["Spanish"]
  expect Person("Mei", "", "", "Thai").practices == ["Thai"]
}

test "details that can't be used are refused" {
  expect Person(" ", "Spanish", "") fails :no_name
  expect Person("Ana", " , ", "") fails :no_language
  expect Person("Ana", "Spanish", "English, spanish") fails :listed_twice("Spanish")
  expect Person("Ana", "Spanish", "English", "spanish") fails :listed_twice("Spanish")
}

test "a language keeps its spelling when it's entered again" (typed: Text) {
  languages = parse_languages(each(typed, "ısık", "İngilizce", "ßa", "ǆ", "ΐ", "ı\u{301}"))
  expect parse_languages(languages.join(", ")) == languages
}

const commas = [",", "\u{FF0C}", "\u{3001}", "\u{60C}"]

test "any mix of commas lists the same languages as the ASCII one" (entries: List<(Text, u8)>) {
  mixed = entries.map(((entry, comma)) => entry + commas[comma % 4]).join("") + "Thai"
  plain = entries.map(((entry, _)) => entry + ",").join("") + "Thai"
  expect Person("Mei", mixed, "") == Person("Mei", plain, "")
  expect Person("Mei", "", mixed) == Person("Mei", "", plain)
  expect Person("Mei", "", "", mixed) == Person("Mei", "", "", plain)
}

test "those four commas are the only characters that separate languages" {
  for code in 0..0x20000 {
    char = Char.of(u32(code)) else continue
    expect parse_languages("a{char}b").size == if commas.has("{char}") { 2 } else { 1 }
  }
}

test "a name keeps its commas" {
  name = "Li{commas[each(0..4)]}Mei"
  expect Person(name, "Thai", "").name == name
}

test "two are alike if they have the same languages and marks, in any order" {
  ana = Person("Ana", "Spanish, French", "English, Thai", "Thai")
  expect ana.is_like(Person("Al", "French, Spanish", "Thai, English", "Thai"))
  other = each(
    Person("Al", "Spanish", "English, Thai", "Thai"),
    Person("Al", "Spanish, French", "Thai", "Thai"),
    Person("Al", "Spanish, French", "English, Thai"),
  )
  expect not ana.is_like(other) and not other.is_like(ana)
}
