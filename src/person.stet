// Who someone is, and which languages they've listed.
import unicode

// A language's name as `parse_languages` spells it, so that `==` can compare two of them.
pub type Language = Text

pub type Person {
  pub readonly name: Text,
  pub readonly speaks: List<Language>,
  pub readonly practices: List<Language>,
  // The languages that they can only practice with a speaker.
  pub readonly beginner_in: List<Language>,
}
  claim every language in @speaks { not @practices.has(language) }
  claim every language in @beginner_in { @practices.has(language) }

pub type Invalid = no_name | no_language | listed_twice(Language)

pub fn Invalid.message(self) -> Text {
  match self {
    :no_name => "A name is needed."
    :no_language => "At least one language is needed."
    :listed_twice(language) => "{language} can be spoken or practiced, but not both."
  }
}

// Takes the details as the host types them, with commas between languages.
pub fn Person.new(name: Str, speaks: Str, practices: Str, beginner_in: Str = "") -> Person {
  tidy_name = unicode.words(name).join(" ")
  spoken = parse_languages(speaks)
  begun = parse_languages(beginner_in)
  var practiced = parse_languages(practices)
  for language in begun { practiced.push_unique(language) }
  if tidy_name.is_empty() { fail Invalid.no_name }
  if spoken.is_empty() and practiced.is_empty() { fail Invalid.no_language }
  for language in spoken {
    if practiced.has(language) { fail Invalid.listed_twice(language) }
  }

  Person { name: tidy_name, speaks: spoken, practices: practiced, beginner_in: begun }
}

pub fn Person.languages(self) -> List<Language> { @practices + @speaks }

pub fn Person.lists(self, language: Language) -> Bool {
  claim result == (@speaks.has(language) or @practices.has(language))

  @practices.has(language) or @speaks.has(language)
}

// The two have the same languages and marks, in any order.
pub fn Person.is_like(self, other: Person) -> Bool {
  are_same(@speaks, other.speaks)
    and are_same(@practices, other.practices)
    and are_same(@beginner_in, other.beginner_in)
}

fn are_same(languages: [Language], others: [Language]) -> Bool {
  languages.all(language => others.has(language))
    and others.all(language => languages.has(language))
}

pub fn Person.is_named(self, name: Str) -> Bool {
  unicode.name_key(@name) == unicode.name_key(name)
}

fn parse_languages(typed: Str) -> List<Language> {
  var languages = List<Language>()
  for entry in unicode.split_where(typed, is_comma) {
    key = unicode.name_key(entry)

    // A capital may combine with an accent that its small letter doesn't.
    language = unicode.nfc(unicode.words(key).map(capitalized).join(" "))
    if not language.is_empty() { languages.push_unique(language) }
  }

  languages
}

// The others are the full-width, ideographic and Arabic commas.
fn is_comma(char: Char) -> Bool { char is ',' | '\u{FF0C}' | '\u{3001}' | '\u{60C}' }

fn capitalized(word: Str) -> Text {
  var text = ""
  for char in word.chars {
    text.push_char(if text.is_empty() { unicode.title_char(char) } else { char })
  }

  text
}
