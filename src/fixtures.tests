// Rooms for the other modules' tests.
import random
import ./person { Person }
import ./room { Room }

// Reads a line such as "Ana: Spanish > English, French", which has what she speaks and then what
// she practices. After a second >, as in "Ben: English > > Spanish", is what he's a beginner in.
pub fn person_from(line: Str) -> Person {
  (name, some(languages)) = line.cut(':') else panic("there's no colon")
  lists = languages.split('>').list()
  Person(name, lists[0], lists.get(1) else "", lists.get(2) else "")
}

// Everyone is present, and their ids count up from 0.
pub fn room_with(lines: [Text]) -> Room {
  var room = Room()
  for line in lines { room.arrive(room.register(person_from(line))) }
  room
}

pub type Skill = lacks | speaks | practices | begins

// How well someone knows each of four languages.
pub type Skills = [Skill; 4]
pub type Crowd = List<Skills> where it.size <= 9

pub fn person_with(name: Str, skills: Skills) -> Person {
  var speaks = "Mime", practices = "", beginner_in = ""
  for at, language in ["English", "Spanish", "Korean", "Arabic"] {
    match skills[at] {
      :lacks => {}
      :speaks => speaks.add(",{language}")
      :practices => practices.add(",{language}")
      :begins => beginner_in.add(",{language}")
    }
  }

  Person(name, speaks, practices, beginner_in)
}

pub fn room_of(crowd: [Skills]) -> Room {
  var room = Room()
  for id, skills in crowd { room.arrive(room.register(person_with("P{id}", skills))) }
  room
}

// Each speaks one language and practices another, so fewer people match than in a Crowd. The room
// has three to seven languages, unless the caller says how many.
pub fn sparse_room(edit rng: random.Rng, size: Size, languages: Size? = none) -> Room {
  count = languages else (3 + rng.below(5))
  room_with(List.filled_by(size, id => {
    spoken = rng.below(count)
    "P{id}: L{spoken} > L{(spoken + 1 + rng.below(count - 1)) % count}"
  }))
}

// Each lists two or three of a few languages, and most who are learning one are beginners in it.
pub fn beginners_room(edit rng: random.Rng, size: Size) -> Room {
  var languages = List.filled_by(3 + rng.below(4), at => "L{at}"), lines = List<Text>()
  for id in 0..size {
    rng.shuffle(edit languages)
    var lists: List<Text> = ["", "", ""]
    for at, language in languages[..2 + rng.below(2)] {
      lists[if at == 0 { 0 } else { min(2, rng.below(8)) }].add(",{language}")
    }

    lines.push("P{id}: {lists.join(">")}")
  }

  room_with(lines)
}

// Each trio of ids is a speaker and two who learn that language, until they're shuffled. Most list
// another language too, which could tempt them away from it.
pub fn trios_room(edit rng: random.Rng, size: Size) -> Room {
  var kinds = List.filled_by(size, id => {
    own = id / 3
    var lists: List<Text> = ["", "", ""]
    lists[if id % 3 == 0 { 0 } else { min(2, 1 + rng.below(4)) }].add("L{own}")
    if rng.below(4) > 0 { lists[rng.below(3)].add(",L{(own + 1 + rng.below(3)) % 4}") }
    lists.join(">")
  })

  rng.shuffle(edit kinds)
  room_with(List.filled_by(size, id => "P{id}: {kinds[id]}"))
}

// P0 and P1 have the same languages and marks, and so may others. Some only speak a language.
pub fn twins_room(edit rng: random.Rng, size: Size) -> Room {
  var languages = List.filled_by(2 + rng.below(3), at => "L{at}"), kinds = List<Text>()
  has_beginners = rng.below(2) == 0
  for id in 0..size {
    if id == 1 or (id > 1 and rng.below(3) == 0) {
      kinds.push(copy kinds[rng.below(id)])
      continue
    }

    rng.shuffle(edit languages)
    var lists: List<Text> = [copy languages[0], "", ""]
    for language in languages[1..].first_items([0, 1, 1, 1, 1, 2][rng.below(6)]) {
      lists[if has_beginners { 1 + rng.below(2) } else { 1 }].add(",{language}")
    }

    kinds.push(lists.join(">"))
  }

  room_with(List.filled_by(size, id => "P{id}: {kinds[id]}"))
}

// Takes names with spaces between. A star marks a beginner in the language that they practice, as
// in "Ana Ben* Lee".
pub fn club(names: Str) -> Room {
  room_with(names.words().map(word => {
    name = word.trim_suffix("*")
    (speaks, practices) = languages_of(name) else panic("{name} isn't in the club")
    if name == word { "{name}: {speaks} > {practices}" } else { "{name}: {speaks} > > {practices}" }
  }))
}

table languages_of(name: Str) -> (Str, Str)? {
  "Abe" or "Ada" or "Al" or "Ana" => ("Spanish", "English")
  "Bea" or "Ben" or "Bill" or "Bo" or "Lee" or "Liz" => ("English", "Spanish")
  "Cy"                            => ("Polish", "English")
  else                            => none
}

// Even ids trade Spanish for English, and odd ids the other way around.
pub fn exchange_room(size: Size) -> Room {
  room_with(List.filled_by(size, id => if id % 2 == 0 {
    "P{id}: Spanish > English"
  } else {
    "P{id}: English > Spanish"
  }))
}
