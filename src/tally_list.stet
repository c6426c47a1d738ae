// The list of everyone who has ever come, with their languages and their tally.
import extra/term_ui as ui
import extra/tui { Style }
import ./app { App }
import ./person { Person }
import ./room { PersonId }

table Column | title: Str           | width: ui.Length | align: ui.Align {
  key        | "Key"                | :fixed(3)        | :left
  name       | "Name"               | :at_most(24)     | :left
  here       | "Here"               | :fixed(4)        | :left
  languages  | "Speaks → practices" | :fill            | :left
  practiced  | "Practiced"          | :fixed(9)        | :right
  helped     | "Helped"             | :fixed(6)        | :right
  balance    | "Balance"            | :fixed(10)       | :right
  tonight    | "Tonight"            | :fixed(7)        | :right
}

// Returns who is selected.
pub fn show(edit app: App, height: Size) -> PersonId? {
  ids = app.evening.room.by_name()
  columns = Column.all.map(column => ui.TableColumn {
    title: column.title,
    width: column.width,
    align: column.align,
  })

  ui.panel("Tally, in minutes", height: :fixed(height), padding: (1, 0), () => {
    var languages_width = 0
    app.selected_row = ui.table_list("people", columns, ids.size, app.selected_row, (row, at) => {
      column = Column.all[at]
      ui.label(cell(app, ids[row], column), align: column.align)
      if column is :languages {
        ui.with_size(height: :fixed(0), (width, _) => { languages_width = width })
      }
    })

    // The beginner's marks come late in their column, so a narrow screen would hide them.
    if ids.get(app.selected_row) is some(id) {
      person = app.evening.room.people[id]
      if tui.display_width(languages(person)) > languages_width {
        ui.column(height: :at_most(2), () => ui.text("{person.name}: {languages(person)}"))
      }
    }

    if app.desk is :tally(some(id)) {
      ui.label("Picked first: {app.evening.room.people[id].name}", style: Style {
        color: :cyan,
        bold: true,
      })
    }
  })

  ids.get(app.selected_row)
}

fn cell(app: App, id: PersonId, column: Column) -> Text {
  person = app.evening.room.people[id]
  account = app.evening.tally.account(id)
  match column {
    :key => if app.keys.key_of(id) is some(key) { "[{key}]" } else { "" }
    :name => person.name
    :here => if app.evening.room.present.has(id) { "yes" } else { "" }
    :languages => languages(person)
    :practiced => "{minutes(account.practiced)}"
    :helped => "{minutes(account.helped)}"
    :balance => if person.practices.is_empty() { "volunteer" } else { balance(account.owed()) }
    :tonight => "{minutes(account.practiced_tonight)}"
  }
}

fn languages(person: Person) -> Text {
  practiced = person.practices.map(language => {
    if person.beginner_in.has(language) { "{language} (beginner)" } else { language }
  })

  "{person.speaks.join(", ")} → {practiced.join(", ")}"
}

fn balance(owed: Duration) -> Text {
  size = minutes(owed.abs())
  if size == 0 { "even" } else if owed > 0s { "owed {size}" } else { "ahead {size}" }
}

fn minutes(time: Duration) -> Int { (time + 30s) / 1m }
