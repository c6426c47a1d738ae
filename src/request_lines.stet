// What the wall says of the host's request.
import extra/term_ui as ui
import extra/tui { Run, Style }
import ./evening { Evening }
import ./request { Request, Setback }
import ./room { PersonId, Room }

// Returns how many rows it took.
pub fn show(evening: Evening, columns: Size) -> Size {
  var lines = List<List<Run>>()
  if evening.request() is some(asked) {
    text = next_round(evening.room, asked, columns)
    lines.push([Run { text, style: Style { color: :cyan, bold: true } }])
  }

  if evening.setback is some(setback) {
    text = explanation(evening.room, setback, columns)
    lines.append(tui.wrap([Run { text, style: Style { color: :red, bold: true } }], columns))
  }

  for line in lines { ui.styled_text(copy line, wraps: false) }
  lines.size
}

// If the names don't both fit, each has half of the line, and any that the other doesn't need.
fn next_round(room: Room, asked: Request, columns: Size) -> Text {
  width = max(0, columns - "Next round:  with ".size)
  (first, second) = (room.people[asked.first].name, room.people[asked.second].name)
  shown = tui.truncate(first, max(width / 2, width - tui.display_width(second)))
  "Next round: {shown} with {tui.truncate(second, width - tui.display_width(shown))}"
}

fn explanation(room: Room, setback: Setback, columns: Size) -> Text {
  (outcome, obstacle) = match setback {
    :refused(obstacle) => ("That request was refused", obstacle)
    :dropped(obstacle) => ("The request was dropped", obstacle)
  }

  reason: Text = match obstacle {
    :absent(id) if setback is :dropped(_) => "{short_name(room, id, columns)} left"
    :absent(id) => "{short_name(room, id, columns)} isn't here"
    :no_language => "the two have no language to practice together"
    :no_speaker => "a beginner needs a speaker"
    :costs_table => "the room would have fewer tables"
    :costs_seat => "someone else would lose their seat"
    :due_a_seat(id) => "{short_name(room, id, columns)} waited last round and is due a seat"
  }

  "{outcome} because {reason}."
}

// This keeps an explanation to two rows of the smallest screen.
fn short_name(room: Room, id: PersonId, columns: Size) -> Text {
  tui.truncate(room.people[id].name, columns / 3)
}
