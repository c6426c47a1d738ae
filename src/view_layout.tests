// Everyone can find their table and their next one, however full or small the screen is.
import random
import unicode
import extra/tui
import ./fixtures { room_with }
import ./room { PersonId, Table }
import ./view_fixtures { Wall, above_desk, down, full_room, place_on_screen }

fn place_among(tables: [Table], id: PersonId) -> Text {
  table = tables.first_where(table => table.members.has(id)) else return "host"
  "{table.number}"
}

test "everyone finds their own place, and their next, whatever the screen, the crowd and the desk" {
  size = each((60, 20), (80, 24), (100, 30), (120, 40), (200, 50))
  (tables, unmatched) = each((0, 3), (1, 0), (3, 1), (8, 1), (20, 4), (2, 40))
  crowd = full_room(tables, unmatched, has_long_names: each(false, true))
  var wall = Wall(" ", crowd, size, has_keys: true)
  (keys, last_help) =
    each(("", "quit"), (">>", "quit"), ("=", "close"), ("+", "cancel"), ("=&{down}&", "close"))
  _ = wall.press(" " + keys)

  room = wall.app.evening.room
  var unseen = copy room.present
  for _ in 0..=room.present.size {
    screen = wall.wait(5s)
    expect screen.contains(last_help)
    for id in room.present {
      board = above_desk(screen)
      name = room.people[id].name
      if not board.contains(name) { continue }
      expect board.count(name) == 1 and place_on_screen(board, name) == place_among(room.tables, id)
      if tables > 0 and keys == ">>" {
        expect board.contains("{name} → {place_among(try wall.app.evening.upcoming, id)}")
      }

      unseen.swap_remove(id)
    }

    if unseen.is_empty() { break }
  }

  expect unseen.is_empty()
}

test "a long name or language hides nobody's next table on the smallest screen" {
  signers: List<Text> = [
    "Christopher Williams: American Sign Language > Spanish",
    "Ben: Spanish > American Sign Language",
    "Guadalupe Hernández Ruiz: Spanish > English",
    "Ana: Spanish > English",
    "Al: Spanish > English",
    "Bo: English > Spanish",
    "Bea: English > Spanish",
    "Lee: English > Spanish",
  ]
  neighbors: List<Text> = [
    "María del Carmen Fernández García: Portuguese > Spanish",
    "Al: Portuguese > Spanish",
    "Ana: Portuguese > Spanish",
    "Ben: Spanish > Portuguese",
    "Bo: Spanish > Portuguese",
    "Rui: Spanish > Portuguese",
  ]
  room = room_with(each(signers, neighbors))
  var wall = Wall(" >>", room, (60, 20), has_keys: true)
  screen = wall.press("")
  expect wall.press(">").contains("Round 2")
  for id in room.present {
    expect wall.tag_of(screen, id)?.1 == "{(try wall.app.evening.room.table_of(id)).number}"
  }
}

// It starts with `label`, and has up to 80 more columns, of narrow or wide letters.
fn drawn_word(edit rng: random.Rng, label: Str) -> Text {
  most = [4, 20, 40][rng.below(3)]
  label + ["n", "nn", "é", "語"][rng.below(4)].repeat(rng.below(most + 1))
}

fn is_legible(shown: Str, whole: Str) -> Bool {
  start = shown.strip_suffix("…") else return shown == whole
  whole.starts_with(start) and tui.display_width(start) >= 10
}

test "in the last minute everyone can read where they go, however long the names and languages" (
  seed: Int,
) {
  var rng = random.new(seed)
  languages = List.filled_by(4, at => drawn_word(edit rng, "L{at}"))
  lines = List.filled_by(2 + rng.below(8), id => {
    spoken = rng.below(4)
    practiced = (spoken + 1 + rng.below(3)) % 4
    name = drawn_word(edit rng, "P{id}")
    "{name}: {languages[spoken]} > {languages[practiced]}"
  })

  pair: List<Text> = ["Y: Thai", "Z: > Thai"]
  size = each((60, 20), (60 + rng.below(100), 20 + rng.below(30)))
  var wall = Wall(" >>", room_with(lines + pair), size, has_keys: true)
  _ = wall.press(each("", "="))
  evening = wall.app.evening
  var unseen = copy evening.room.present

  // These are all the pages that the last minute has.
  for _ in 0..11 {
    screen = wall.wait(5s)
    board = above_desk(screen)
    for id in evening.room.present {
      key = "[{try wall.app.keys.key_of(id)}]"
      line = board.lines().first_where(one => one.contains(key)) else continue
      (name, next) = try wall.tag_of(line, id)
      expect is_legible(name, evening.room.people[id].name)
      expect next == place_among(try evening.upcoming, id)
      expect place_on_screen(board, key) == place_among(evening.room.tables, id)
      if evening.room.table_of(id) is some(table) and line.starts_with("Table") {
        language = try line.cut_text(key).0.cut_text("Table {table.number} ").1?.words().first()
        expect is_legible(language, unicode.upper(table.turns.second))
      }

      unseen.swap_remove(id)
    }

    if unseen.is_empty() { break }
  }

  expect unseen.is_empty()
}
