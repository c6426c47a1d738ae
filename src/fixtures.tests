// Rooms for the other modules' tests.
import ./person { Person }
import ./room { Room }

// Reads a line such as "Ana: Spanish > English, French", which has what she speaks and then what
// she practices.
pub fn person_from(line: Str) -> Person {
  (name, some(languages)) = line.cut(':') else panic("there's no colon")
  (speaks, practices) = languages.cut('>')
  Person(name, speaks, practices else "")
}

// Everyone is present, and their ids count up from 0.
pub fn room_with(lines: [Text]) -> Room {
  var room = Room()
  for line in lines { room.arrive(room.register(person_from(line))) }
  room
}
