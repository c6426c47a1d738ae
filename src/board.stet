// The middle of the wall: each table, its people and its language.
import unicode
import extra/term_ui as ui
import extra/tui { Run, Style }
import ./evening { Evening }
import ./keys { Keys }
import ./room { PersonId, Table }
import ./tally { Role }

pub data Board { evening: read Evening, keys: read Keys }

// A card has a border, the language and up to three people.
const card_height = 6
const card_margins = 4
const min_card_width = 26

// A name or a language isn't cut to fewer columns than this, however narrow the screen is.
const min_cut_width = 10

// The board turns its own pages, since the people who read it have no keyboard.
const page_time = 5s

const strong = Style { bold: true }
const faint = Style { dim: true }
const next_style = Style { color: :yellow, bold: true }

// One row of the screen, or a part of one.
type Line = List<Run>

pub fn Board.show(self) {
  tables = @tables()
  ui.with_size((columns, rows) => {
    host_lines = @host_lines(columns)

    // A crowd with the host mustn't push the tables off the wall.
    host_rows = min(host_lines.size, max(rows - tables.size, max(1, rows / 3)))
    ui.column(height: :fill, () => @show_tables(tables, columns, max(0, rows - host_rows)))
    show_pages(host_lines, host_rows)
  })
}

// The rows that it would take to give every table a card, and list those with the host.
pub fn Board.height_wanted(self, columns: Size) -> Size {
  tables = @tables()
  card_rows = tables.size.ceil_div(max(1, columns / @card_width(tables))) * card_height
  card_rows + @host_lines(columns).size
}

// Lists people after a heading, with their keys.
pub fn Board.names(self, heading: Str, ids: [PersonId]) {
  if ids.is_empty() { return }
  var runs: Line = [Run { text: "{heading}:" }]
  for id in ids { runs.append(@listed_name(id)) }
  ui.styled_text(runs)
}

fn Board.tables(self) -> List<Table> { @evening.places().tables.sorted_by(table => table.number) }

fn Board.host_lines(self, columns: Size) -> List<Line> {
  heading: Line = [Run { text: "With the host:" }]
  guests = @evening.places().with_host.map(id => @listed_name(id, columns - tui.row_width(heading)))
  fill_lines(heading, guests, columns)
}

fn Board.show_tables(self, tables: [Table], columns: Size, rows: Size) {
  if tables.is_empty() { return }
  across = min(columns / @card_width(tables), tables.size)
  if across > 0 and tables.size.ceil_div(across) * card_height <= rows {
    @cards(tables, across)
  } else {
    show_pages(@table_lines(tables, columns, rows), rows)
  }
}

fn Board.card_width(self, tables: [Table]) -> Size {
  var width: Size = min_card_width
  for table in tables {
    for line in @card_lines(table) { width = max(width, tui.row_width(line) + card_margins) }
  }

  width
}

fn Board.cards(self, tables: [Table], across: Size) {
  for row in tables.chunks(across) {
    ui.row(() => {
      for table in row {
        ui.panel("Table {table.number}", width: :fill, padding: (1, 0), () => {
          for line in @card_lines(table) { ui.styled_text(line, wraps: false) }
        })
      }

      for _ in row.size..across { ui.spacer() }
    })
  }
}

fn Board.card_lines(self, table: Table) -> List<Line> {
  var lines: List<Line> = [[@language_now(table), @language_later(table)]]
  for id in table.members {
    role = tally.role(@evening.room, table, @evening.half(), id)
    is_beginner = @evening.room.people[id].beginner_in.has(table.turns.during(@evening.half()))
    var line = @name_tag(id, @evening.room.people[id].name)
    if not @shows_next() {
      line.push(Run { text: " {role_word(role, is_beginner)}", style: faint })
    }

    lines.push(line)
  }

  lines
}

table role_word(role: Role, is_beginner: Bool) -> Str {
  :learner or :peer | true  => "beginner"
  :learner or :peer | false => "practices"
  :helper           | _     => "helps"
  :chatting         | _     => "chats"
}

// Gives each table a line, for when the cards don't fit, or more than one if its names need that.
fn Board.table_lines(self, tables: [Table], columns: Size, rows: Size) -> List<Line> {
  language_width =
    tables.map(table => tui.display_width(@language_now(table).text)).max() else return []
  lines = tables.flat_map(table => {
    heading = @table_heading(table, language_width, columns)
    var parts = table.members.map(id => @listed_name(id, columns - tui.row_width(heading)))
    parts.push([@language_later(table)])
    fill_lines(heading, parts, columns)
  })

  widest = lines.map(line => tui.row_width(line)).max() else return []
  across = columns / (widest + 1)
  if lines.size <= rows or across < 2 { return lines }
  lines.chunks(across).map(row => row.flat_map(line => padded(line, columns / across)))
}

// The language is padded to `language_width`, to line up with the others. If what follows needs
// the room, it loses that padding, and then whatever it has over half of the space.
fn Board.table_heading(self, table: Table, language_width: Size, columns: Size) -> Line {
  number = "Table {table.number} ".pad_end(10)
  space = columns - number.size
  var needed = tui.display_width(@language_later(table).text)
  for id in table.members { needed = max(needed, tui.row_width(@listed_name(id))) }

  Run { text: language, style, .. } = @language_now(table)
  least = min(tui.display_width(language), max(space / 2, min_cut_width))
  width = min(language_width, max(space - needed, least))
  [Run { text: number }, Run { text: unicode.pad_end(tui.truncate(language, width), width), style }]
}

// Puts as many parts on each line as fit. Each line has the heading, since a page may start there.
fn fill_lines(heading: Line, parts: [Line], columns: Size) -> List<Line> {
  var lines = List<Line>()
  for part in parts {
    has_room = lines.last() is some(line) and tui.row_width(line) + tui.row_width(part) <= columns
    if not has_room { lines.push(heading) }
    lines[lines.size - 1].extend(part)
  }

  lines
}

fn padded(line: Line, width: Size) -> Line {
  line + [Run { text: " ".repeat(width - tui.row_width(line)) }]
}

fn show_pages(lines: [Line], rows: Size) {
  if lines.is_empty() or rows == 0 { return }
  per_page = if lines.size <= rows { lines.size } else { max(1, rows - 1) }
  page_count = lines.size.ceil_div(per_page)
  page = ui.elapsed() / page_time % page_count
  ui.column(height: :fixed(rows), () => {
    for line in lines[page * per_page..].first_items(per_page) {
      ui.styled_text(copy line, wraps: false)
    }

    if page_count > 1 and rows > 1 {
      ui.label("page {page + 1} of {page_count}", style: faint, align: :center)
    }
  })
}

fn Board.language_now(self, table: Table) -> Run {
  language = unicode.upper(table.turns.during(@evening.half()))
  Run { text: language, style: Style { color: :green, bold: true } }
}

fn Board.language_later(self, table: Table) -> Run {
  text = if table.turns.first == table.turns.second {
    " no switch"
  } else if @evening.half() is :first {
    " then {table.turns.second}"
  } else {
    ""
  }

  Run { text, style: faint }
}

fn Board.shows_next(self) -> Bool {
  @evening.phase is not :gathering and @evening.upcoming is not none
}

// If it wouldn't fit in `columns`, only the name is cut short, so that the key and the arrow stay.
fn Board.listed_name(self, id: PersonId, columns: Int? = none) -> Line {
  gap: Line = [Run { text: "  " }]
  name = @evening.room.people[id].name
  limit = columns else return gap + @name_tag(id, name)
  width = limit - tui.row_width(gap + @name_tag(id, ""))
  gap + @name_tag(id, tui.truncate(name, max(width, min_cut_width)))
}

// Someone's key and name, and near the end of a round, where they go next.
fn Board.name_tag(self, id: PersonId, name: Str) -> Line {
  var runs = List<Run>()
  if @keys.key_of(id) is some(key) {
    runs.push(Run { text: "[{key}]", style: Style { color: :cyan } })
  }

  is_here = @evening.room.present.has(id)
  runs.push(Run { text: name, style: if is_here { strong } else { faint } })

  if is_here and @shows_next() and @evening.upcoming is some(tables) {
    next = tables.first_where(table => table.members.has(id))
    runs.push(Run {
      text: if next is some(table) { " → {table.number}" } else { " → host" },
      style: next_style,
    })
  }

  runs
}
