// Rooms for the other modules' tests.
import random
import ./person { Person }
import ./room { Room }

// Reads a line such as "Ana: Spanish > English, French", which has what she speaks and then what
// she practices.
pub fn person_from(line: Str) -> Person {
  (name, some(languages)) = line.cut(':') else panic("there's no colon")
  (speaks, practices) = languages.cut('>')
  Person(name, speaks, practices else "")
}

// Everyone is present, and their ids count up from 0.
pub fn room_with(lines: [Text]) -> Room {
  var room = Room()
  for line in lines { room.arrive(room.register(person_from(line))) }
  room
}

pub type Skill = lacks | speaks | practices

// How well someone knows each of four languages.
pub type Skills = [Skill; 4]
pub type Crowd = List<Skills> where it.size <= 9

pub fn person_with(name: Str, skills: Skills) -> Person {
  var speaks = "Mime", practices = ""
  for at, language in ["English", "Spanish", "Korean", "Arabic"] {
    match skills[at] {
      :lacks => {}
      :speaks => speaks.add(",{language}")
      :practices => practices.add(",{language}")
    }
  }

  Person(name, speaks, practices)
}

pub fn room_of(crowd: [Skills]) -> Room {
  var room = Room()
  for id, skills in crowd { room.arrive(room.register(person_with("P{id}", skills))) }
  room
}

// Each speaks one language and practices another, so fewer people match than in a Crowd.
pub fn sparse_room(edit rng: random.Rng, size: Size) -> Room {
  count = 3 + rng.below(5)
  room_with(List.filled_by(size, id => {
    spoken = rng.below(count)
    "P{id}: L{spoken} > L{(spoken + 1 + rng.below(count - 1)) % count}"
  }))
}

// Even ids trade Spanish for English, and odd ids the other way around.
pub fn exchange_room(size: Size) -> Room {
  room_with(List.filled_by(size, id => if id % 2 == 0 {
    "P{id}: Spanish > English"
  } else {
    "P{id}: English > Spanish"
  }))
}
