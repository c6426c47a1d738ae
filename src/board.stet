// The middle of the wall: each table, its people and its language.
import unicode
import extra/term_ui as ui
import extra/tui { Run, Style }
import ./evening { Evening }
import ./keys { Keys }
import ./room { PersonId, Table }

pub data Board { evening: read Evening, keys: read Keys }

// A card has a border, the language and up to three people.
const card_height = 6
const card_margins = 4
const min_card_width = 26

// The board turns its own pages, since the people who read it have no keyboard.
const page_time = 5s

const strong = Style { bold: true }
const faint = Style { dim: true }
const next_style = Style { color: :yellow, bold: true }

pub fn Board.show(self) {
  tables = @tables()
  ui.with_size((columns, rows) => {
    if tables.is_empty() { return }
    across = min(columns / @card_width(tables), tables.size)
    if across > 0 and tables.size.ceil_div(across) * card_height <= rows {
      @cards(tables, across)
    } else {
      @pages(tables, columns, rows)
    }
  })

  @names("With the host", @evening.places().with_host.keys())
}

// The rows that it would take to give every table a card.
pub fn Board.height_wanted(self, columns: Size) -> Size {
  tables = @tables()
  tables.size.ceil_div(max(1, columns / @card_width(tables))) * card_height
}

// Lists people after a heading, with their keys.
pub fn Board.names(self, heading: Str, ids: [PersonId]) {
  if ids.is_empty() { return }
  var runs: List<Run> = [Run { text: "{heading}:" }]
  for id in ids {
    runs.push(Run { text: "  " })
    runs.append(@name_tag(id))
  }

  ui.styled_text(runs)
}

fn Board.tables(self) -> List<Table> { @evening.places().tables.sorted_by(table => table.number) }

fn Board.card_width(self, tables: [Table]) -> Size {
  var width: Size = min_card_width
  for table in tables {
    for line in @card_lines(table) { width = max(width, tui.row_width(line) + card_margins) }
  }

  width
}

fn Board.cards(self, tables: [Table], across: Size) {
  for row in tables.chunks(across) {
    ui.row(() => {
      for table in row {
        ui.panel("Table {table.number}", width: :fill, padding: (1, 0), () => {
          for line in @card_lines(table) { ui.styled_text(line, wraps: false) }
        })
      }

      for _ in row.size..across { ui.spacer() }
    })
  }
}

fn Board.card_lines(self, table: Table) -> List<List<Run>> {
  language = table.turns.during(@evening.half())
  var lines: List<List<Run>> = [[@language_now(table, 0), @language_later(table)]]
  for id in table.members {
    role = if @evening.room.people[id].practices.has(language) { "practices" } else { "helps" }
    var line = @name_tag(id)
    if not @shows_next() { line.push(Run { text: " {role}", style: faint }) }
    lines.push(line)
  }

  lines
}

// Gives each table one line, for when the cards don't fit.
fn Board.pages(self, tables: [Table], columns: Size, rows: Size) {
  language_width =
    tables.map(table => tui.display_width(@language_now(table, 0).text)).max() else return
  lines = tables.map(table => @table_line(table, language_width))
  widest = lines.map(line => tui.row_width(line)).max() else return
  across = if lines.size <= rows { 1 } else { max(1, columns / (widest + 1)) }
  per_page = if lines.size <= across * rows { lines.size } else { across * max(1, rows - 1) }
  page_count = lines.size.ceil_div(per_page)
  page = ui.elapsed() / page_time % page_count
  for row in lines[page * per_page..].first_items(per_page).chunks(across) {
    ui.row(() => {
      for line in row {
        ui.styled_text(copy line, wraps: false, width: :fixed(columns / across))
      }
    })
  }

  if page_count > 1 {
    ui.label("page {page + 1} of {page_count}", style: faint, align: :center)
  }
}

fn Board.table_line(self, table: Table, language_width: Size) -> List<Run> {
  var runs: List<Run> = [
    Run { text: "Table {table.number} ".pad_end(10) },
    @language_now(table, language_width),
  ]
  for id in table.members {
    runs.push(Run { text: "  " })
    runs.append(@name_tag(id))
  }

  runs.push(@language_later(table))
  runs
}

fn Board.language_now(self, table: Table, min_width: Size) -> Run {
  language = unicode.upper(table.turns.during(@evening.half()))
  Run { text: unicode.pad_end(language, min_width), style: Style { color: :green, bold: true } }
}

fn Board.language_later(self, table: Table) -> Run {
  text = if table.turns.first == table.turns.second {
    " no switch"
  } else if @evening.half() is :first {
    " then {table.turns.second}"
  } else {
    ""
  }

  Run { text, style: faint }
}

fn Board.shows_next(self) -> Bool {
  @evening.phase is not :gathering and @evening.upcoming is not none
}

// Someone's key and name, and near the end of a round, where they go next.
fn Board.name_tag(self, id: PersonId) -> List<Run> {
  var runs = List<Run>()
  if @keys.key_of(id) is some(key) {
    runs.push(Run { text: "[{key}]", style: Style { color: :cyan } })
  }

  is_here = @evening.room.present.has(id)
  runs.push(Run {
    text: @evening.room.people[id].name,
    style: if is_here { strong } else { faint },
  })

  if is_here and @shows_next() and @evening.upcoming is some(tables) {
    next = tables.first_where(table => table.members.has(id))
    runs.push(Run {
      text: if next is some(table) { " → {table.number}" } else { " → host" },
      style: next_style,
    })
  }

  runs
}
