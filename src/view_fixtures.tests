// Runs the view with no terminal and reads its screen, for view.tests and view_*.tests.
import extra/term_ui as ui
import ./app { App }
import ./evening { Evening }
import ./fixtures { room_with }
import ./keys { Keys }
import ./room { PersonId, Room }
import ./tally { Tally }
import ./view

pub const escape = "\x1b"
pub const backspace = "\x7f"
pub const down = "\x1b[B"
const home = "\x1b[H"
pub const new_ana = "+Ana\rspanish\renglish\r\r"
pub const new_ben = "+Ben\renglish\rspanish\r\r"
pub const new_mei = "+Mei\rEnglish\rFrench\rspanish\r"

pub data Wall { app: App, session: ui.Session }

// Everyone in the room is here from the start, and then the host types. Those people only have
// check-in keys if `has_keys` is set, though anyone who is added later gets one.
pub fn Wall.new(
  typed: Str = "",
  room: Room = Room(),
  size: (Int, Int) = (80, 24),
  tally: Tally = Tally {},
  round_length: Duration = 12m,
  has_keys: Bool = false,
) -> Wall {
  var keys = Keys()
  if has_keys {
    for id in room.present { keys.assign(id, room, tally) }
  }

  var wall = Wall {
    app: App { evening: Evening(room, tally, round_length), keys },
    session: ui.Session.new(size),
  }

  _ = wall.press(typed)
  wall
}

// It has this many tables, and this many people with the host. With long names, there's a trio too.
// Each name ends in a dot, so that none is the start of another.
pub fn full_room(tables: Size, unmatched: Size, has_long_names: Bool = false) -> Room {
  surname = if has_long_names { " de la Cruz y Fernández" } else { "" }
  var lines = List.filled_by(2 * tables + if has_long_names { 1 } else { 0 }, id => {
    "P{id}{surname}.: " + if id % 2 == 0 { "Spanish > English" } else { "English > Spanish" }
  })

  for id in 0..unmatched { lines.push("H{id}{surname}.: Mime") }
  room_with(lines)
}

// Returns the text on the screen afterward.
pub fn Wall.press(edit self, keys: Str) -> Text {
  @session.send_keys(keys, uses_alt: false)
  @session.render((edit provider) => with ui.View = edit provider { view.show(edit @app) }).text()
}

// The program doesn't run at all for this long.
pub fn Wall.freeze(edit self, time: Duration) -> Text {
  @session.advance(time)
  @press("")
}

// The program keeps running, though to save work it's only drawn every 30 seconds.
pub fn Wall.wait(edit self, time: Duration) -> Text {
  for _ in 0..time / 30s { _ = @freeze(30s) }
  @freeze(time % 30s)
}

// Presses the check-in key of each of these people.
pub fn Wall.toggle(edit self, names: Str) -> Text {
  @press(
    names.words().map(name => "{@app.keys.key_of(@id_of(name)) else panic("no key")}").join("")
  )
}

// Presses & on each of these people, and leaves the list open.
pub fn Wall.pick(edit self, names: Str) -> Text {
  var keys: Text = if @app.desk is :idle { "=" } else { "" }
  for name in names.words() {
    row = @app.evening.room.by_name().find(@id_of(name)) else panic("they're not listed")
    keys.add("{home}{down.repeat(row)}&")
  }

  @press(keys)
}

pub fn Wall.id_of(self, name: Str) -> PersonId {
  @app.evening.room.find(name) else panic("no such name")
}

// The screen's text, with one space for each gap or line break.
pub fn squeezed(screen: Str) -> Text { screen.words().list().join(" ") }

// The part of the screen that's above the host's desk.
pub fn above_desk(screen: Str) -> Str {
  screen.cut_text("Tally, in minutes").0.cut_text("Next round:").0
}

// Reads the screen as a guest would, to find the number of their table, or else "host".
pub fn place_on_screen(screen: Str, name: Str) -> Text? {
  lines = screen.lines()
  at = try lines.find_where(line => line.contains(name))
  left = lines[at].cut_text(name).0
  if left.starts_with("With the host:") { return "host" }

  heading = if left.starts_with("│") {
    borders = try lines[..at].last_where(line => line.starts_with("╭"))
    try borders.split_text("Table ").get(left.count("│") / 2 + 1)
  } else {
    try left.split_text("Table ").last()
  }

  "{try heading.words().first()}"
}

// Reads the name that follows someone's key, and the word that follows its arrow.
pub fn Wall.tag_of(self, screen: Str, id: PersonId) -> (Text, Text)? {
  rest = try screen.cut_text("[{try @app.keys.key_of(id)}]").1
  (name, after_arrow) = rest.cut('\n').0.cut('[').0.cut_text(" → ")
  ("{name}", "{try (try after_arrow).words().first()}")
}

// Where the wall sends each of these people, with spaces between.
pub fn Wall.arrows(edit self, names: Str) -> Text {
  screen = @press("")
  destinations = names.words().map(name => {
    (shown, destination) = @tag_of(above_desk(screen), @id_of(name)) else panic("there's no arrow")
    expect shown == name
    destination
  })

  destinations.join(" ")
}

// Who the wall has at each table, as in "Al Bo, Ana Ben".
pub fn Wall.seating(self) -> Text {
  groups = @app.evening.places().tables.map(table => {
    table.members.map(id => @app.evening.room.people[id].name).sorted().join(" ")
  })

  groups.sorted().join(", ")
}
