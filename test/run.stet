// Types into the built program, PROGRAM, on a terminal of its own, and checks what it draws.
import exec
import net
import settings
import tasks
import extra/tui

// Plays the program's output on `screen`, which is a terminal emulator, until that shows `text`.
fn wait_for(terminal: net.Conn, edit screen: tui.Pane, text: Str) {
  // A running clock never stops drawing, so a limit on each read isn't enough.
  started = Clock.monotonic()
  while not screen.frame(0).text().contains(text) {
    is_late = Clock.monotonic() - started > 60s
    output = if is_late {
      none
    } else {
      tasks.limit_waits(10s, () => terminal.next()) catch _ { none }
    }

    _ = screen.push(output else panic("it didn't show {text}, but {screen.frame(0).text()}"))
  }
}

// Runs the clock, types each step's keys and waits for its text, and then quits.
fn hold_evening(steps: [(Text, Text)]) {
  program = settings.program("PROGRAM") else panic("PROGRAM isn't set")
  options = exec.Start {
    input: :terminal,
    output: :terminal,
    rows: 24,
    columns: 80,
    input_permit: exec.any_input(),
  }

  :started(child) = exec.start(program, options) else panic("it didn't start")
  terminal = Exec.stream(child, :input) else panic("it has no terminal")
  var screen = tui.Pane.new(80, 24, 0)
  wait_for(terminal, edit screen, "WELCOME")
  for (keys, expected) in steps {
    terminal.add(keys.bytes)
    wait_for(terminal, edit screen, expected)
  }

  terminal.add("\x1b\r".bytes)

  // Read to the end, since it can't end while the terminal's buffer is full.
  while tasks.limit_waits(10s, () => terminal.next()) is not none {}
  if not exec.wait_for_end(child) is :exited(0) { panic("it didn't end cleanly") }
}

fn main() {
  // This is more people than there are keys, or lines on the screen.
  var steps = List<(Text, Text)>()
  for n in 0..101 {
    languages = if n % 2 == 0 { "Spanish\rEnglish" } else { "English\rSpanish" }
    steps.push(("+", "New person"))
    steps.push(("Guest {n}\r{languages}\r\r", "escape quit"))
  }

  steps.push((" ", "Round 1 · 5:58"))

  // The first two in the list are asked for in the last minute.
  steps.push((">>=&\x1b[B&", "Next round: Guest 0 with Guest 1"))
  steps.push(("=>", "Round 2"))
  hold_evening(steps)

  // Next week, the first two guests have the same keys.
  hold_evening([("gu", "Table 1")])

  // The week after, there are 11 speakers for 90 beginners, so 46 have had no seat by round 2.
  steps.clear()
  for n in 0..101 {
    languages = if n % 10 == 0 { "Thai\r\r" } else { "\r\rThai" }
    steps.push(("+", "New person"))
    steps.push(("Visitor {n}\r{languages}\r", "escape quit"))
  }

  steps.push((" ", "Round 1 · 5:58"))
  steps.push((">>>", "No practice yet: Visitor"))
  steps.push(("", "and 42 more"))  // Four of their names fit in 80 columns.

  // The visitors are listed after the guests, as 0, 1, 10 and so on. 0 and 10 each have a table.
  steps.push(("=" + "\x1b[B".repeat(101) + "&\x1b[B\x1b[B&", "the room would have fewer tables"))
  steps.push(("=>>>", "Round 3"))
  hold_evening(steps)
}
