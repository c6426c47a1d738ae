// The whole screen and its keys. The host works in a strip at the bottom, so that the room can
// still read the clock and the tables.
import extra/term_ui as ui
import extra/tui { Style }
import ./app { App, Form }
import ./board { Board }
import ./clock_face
import ./evening { Phase }
import ./request_lines
import ./tally_list

const tick = 200ms

// The call is below the clock's digits.
const call_rows = 1

// This runs again after every key or timer, so the state changes only inside a handler.
pub fn show(edit app: App) {
  if ui.every("tick", tick) { app.tick(ui.elapsed()) }
  ui.intercept_keys(event => {
    if event is :key(_, _) { app.evening.dismiss_setback() }
    false
  })

  ui.with_size((columns, rows) => {
    clock_and_tables(app, rows)
    request_rows = request_lines.show(app.evening, columns)
    match app.desk {
      :idle => idle_desk(edit app, columns, rows)
      // The list gives up the request's rows, since the tables may have none to spare.
      :tally(_) => tally_desk(edit app, max(0, rows / 2 - request_rows))
      :form(_) => person_form(edit app)
      :confirm_leaving(id) => {
        name = app.evening.room.people[id].name
        if is_confirmed(edit app, "Is {name} leaving?") { app.evening.check_out(id) }
      }
      :confirm_quit => if is_confirmed(edit app, "End the evening?") { ui.quit() }
    }

    ui.key_help()
  })
}

// These share what the host's desk leaves. The clock gets the part of that which the tables can
// spare, up to half of the screen.
fn clock_and_tables(app: App, screen_rows: Size) {
  tables = Board { evening: app.evening, keys: app.keys }
  ui.with_size((columns, rows) => {
    spare = rows - tables.height_wanted(columns) - call_rows
    clock_face.show(app.evening, columns, spare.clamp(0, screen_rows / 2))
    tables.show()
  })
}

table space_help(phase: Phase) -> Str {
  :gathering => "start"
  :running   => "pause"
  :paused    => "resume"
}

fn idle_desk(edit app: App, columns: Size, rows: Size) {
  has_nothing_to_start = app.evening.phase is :gathering and app.evening.upcoming == some([])
  if has_nothing_to_start {
    room = app.evening.room
    has_beginner = room.present.any(id => not room.people[id].beginner_in.is_empty())
    ui.text(
      "Press a person's key to check them in, or + for someone new. The clock can start once two people have a language to practice."
        + if has_beginner { " A beginner needs a speaker." } else { "" },
      style: Style { color: :cyan },
    )
  } else if ui.is_pressed(:char(' '), help: space_help(app.evening.phase)) {
    app.evening.start_or_pause()
  }

  people_missing_out(app, columns)
  ui.column(height: :at_most(rows / 6), () => absent_people(app))
  if app.evening.phase is not :gathering and ui.is_pressed(:char('>'), help: "skip ahead") {
    app.evening.skip()
  }

  check_in_keys(edit app)
  if ui.is_pressed(:char('='), help: "tally and people") { app.desk = :tally(none) }
  if ui.is_pressed(:escape, help: "quit") { app.desk = :confirm_quit }
}

fn tally_desk(edit app: App, list_rows: Size) {
  claim evening.is_undisturbed(old app.evening, app.evening)

  selected = tally_list.show(edit app, list_rows)
  if selected is some(id) {
    if ui.is_pressed(:enter, help: "check in or out") { app.check_in_or_out(id) }
    if ui.is_pressed(:char('*'), help: "change details") { app.open_form_for(id) }
  }

  check_in_keys(edit app)
  if ui.is_pressed(:escape, help: "close") or ui.is_pressed(:char('=')) { app.desk = :idle }
  if selected is some(id) and ui.is_pressed(:char('&'), help: "pair up") { app.pick(id) }
}

fn check_in_keys(edit app: App) {
  claim evening.is_undisturbed(old app.evening, app.evening)

  if ui.is_pressed(:char('+'), help: "new person") { app.desk = :form(Form {}) }
  for key, id in copy app.keys.owners {
    if ui.is_pressed(:char(key)) { app.check_in_or_out(id) }
  }
}

fn people_missing_out(app: App, columns: Size) {
  names = app.evening.missing_out().map(id => app.evening.room.people[id].name)
  if names.is_empty() { return }
  ui.label(names_on_one_line("No practice yet:", names, columns), style: Style { color: :yellow })
}

// Lists as many names as fit, and counts the rest. The first is cut short if even it doesn't fit.
fn names_on_one_line(heading: Str, names: [Text], columns: Size) -> Text {
  require not names.is_empty()

  for shown in reverse 2..=names.size {
    line = "{heading} {names[..shown].join(", ")}{and_more(names.size - shown)}"
    if tui.display_width(line) <= columns { return line }
  }

  ending = and_more(names.size - 1)
  tui.truncate("{heading} {names[0]}", max(0, columns - ending.size)) + ending
}

fn and_more(count: Size) -> Text {
  if count == 0 { "" } else { " and {count} more" }
}

fn absent_people(app: App) {
  room = app.evening.room
  absent = room.by_name().filter(id => not room.present.has(id) and app.keys.key_of(id) is not none)
  Board { evening: app.evening, keys: app.keys }.names("Not here", absent)
}

fn is_confirmed(edit app: App, question: Str) -> Bool {
  ui.text(question, style: Style { color: :yellow, bold: true })
  is_yes = ui.is_pressed(:enter, help: "yes")
  is_no = ui.is_pressed(:escape, help: "no")
  if is_yes or is_no { app.desk = :idle }
  is_yes
}

fn person_form(edit app: App) {
  claim evening.is_undisturbed(old app.evening, app.evening)

  var is_submitted = false
  if edit app.desk is :form(form) {
    title = if form.id is none { "New person" } else { "Change details" }
    ui.panel(title, padding: (1, 0), () => {
      ui.autofocus("Name")
      if field("Name", edit form.name, "") { ui.focus("Speaks") }
      if field("Speaks", edit form.speaks, "can help with, as in: English, Polish") {
        ui.focus("Practices")
      }

      if field("Practices", edit form.practices, "is learning, as in: Spanish") {
        ui.focus("Beginner in")
      }

      is_submitted = field("Beginner in", edit form.beginner_in, "needs a speaker for, if any")
      if not form.problem.is_empty() { ui.text(form.problem, style: Style { color: :red }) }
      ui.label("Enter goes on, and saves from the last line. Tab changes lines.", style: Style {
        dim: true,
      })
    })
  }

  if is_submitted and app.desk is :form(form) { app.submit(form) }
  if ui.is_pressed(:escape, help: "cancel") { app.desk = :idle }
}

// Returns true at Enter.
fn field(title: Str, edit value: Text, hint: Str) -> Bool {
  var is_entered = false
  ui.row(() => {
    ui.label(title, width: :fixed(13))
    is_entered = ui.text_input(title, edit value, placeholder: hint)
  })

  is_entered
}
