test "a language is the same however it's typed" {
  ana = Person("  Ana   María ", "SPANISH, spanish,, swiss   german ", "franc\u{327}ais")
  expect ana.name == "Ana María"
  expect ana.speaks == ["Spanish", "Swiss German"] and ana.practices == ["Français"]
  expect ana.lists("Spanish") and ana.lists("Français") and not ana.lists("German")
  expect ana.is_named("ANA MARÍA") and not ana.is_named("Ana")
}

test "someone may come only to help, or only to practice" {
  expect Person("Ana", "Spanish", "").practices.is_empty()
  expect Person("Ana", "", "日本語").practices == ["日本語"]
}

test "details that can't be used are refused" {
  expect Person(" ", "Spanish", "") fails :no_name
  expect Person("Ana", " , ", "") fails :no_language
  expect Person("Ana", "Spanish", "English, spanish") fails :listed_twice("Spanish")
}

test "a language keeps its spelling when it's entered again" (typed: Text) {
  languages = parse_languages(each(typed, "ısık", "İngilizce", "ßa", "ǆ", "ΐ", "ı\u{301}"))
  expect parse_languages(languages.join(", ")) == languages
}
