// These tests run whole copies of the program on a simulated machine.
import json
import extra/tui
import server/scenarios { HostProcess, becomes_true, start_command }
import ./main
import ./tally_file { Saved }

fn screen(clock: HostProcess) -> Text {
  var pane = tui.Pane.new(80, 24, 0)
  _ = pane.push(clock.terminal_output().bytes)
  pane.frame(0).text()
}

// Types the keys, and waits for the screen to show the text.
fn press(clock: HostProcess, keys: Str, expected: Str) {
  clock.type_text(keys)
  expect becomes_true(1s, () => screen(clock).contains(expected))
}

const ana_and_ben = "+Ana\rSpanish\rEnglish\r\r+Ben\rEnglish\rSpanish\r\r"

test "however an evening is cut short, whoever missed their turn goes first next week"
    with scenarios {
  scenarios.run(main.main, autostart: false, () => {
    this_week = start_command("", has_terminal: true)
    press(this_week, ana_and_ben + " ", "ENGLISH then Spanish")
    scenarios.wait(21s)
    match each(0..3) {
      0 => this_week.type_text("\x03")
      1 => this_week.signal(:hup)
      else => scenarios.main_host().power_loss()
    }

    _ = this_week.wait_for_exit(5s)
    next_week = start_command("", has_terminal: true)
    press(next_week, "ab ", "SPANISH then English")
    next_week.signal(:kill)
  })
}

test "a beginner is still one after a restart" with scenarios {
  scenarios.run(main.main, autostart: false, () => {
    for keys in ["+Mei\rEnglish\rFrench\rspanish\r=", "="] {
      clock = start_command("", has_terminal: true)
      press(clock, keys, "English → French, Spanish (beginner)")
      clock.type_text("=\x1b\r")
      expect clock.wait_for_exit(1s) == 0
    }
  })
}

test "a request is gone after a restart" with scenarios {
  scenarios.run(main.main, autostart: false, () => {
    first = start_command("", has_terminal: true)
    press(first, ana_and_ben + "=&\x1b[B&", "Next round: Ana with Ben")
    first.type_text("=\x1b\r")
    expect first.wait_for_exit(1s) == 0

    second = start_command("", has_terminal: true)
    press(second, "ab", "Table 1")
    expect not screen(second).contains("Next round")
    second.signal(:kill)
  })
}

// Ana's practice and Ben's help, as the file has them.
fn saved_times() -> (Duration, Duration) {
  text = scenarios.read_file("language-table/tally.json") else panic("there's no tally")
  (_, tally, _) = json.decode_saved<Saved>(text).restore()
  (tally.account(0).practiced, tally.account(1).helped)
}

test "the file has the time that has passed, less at most five seconds after a power loss"
    with scenarios {
  scenarios.run(main.main, autostart: false, () => {
    clock = start_command("", has_terminal: true)
    press(clock, ana_and_ben + " ", "ENGLISH then Spanish")
    time = each(7s, 9s, 11s, 19s)
    scenarios.wait(time)
    is_power_lost = each(false, true)
    if is_power_lost { scenarios.main_host().power_loss() } else { clock.type_text("\x1b\r") }
    _ = clock.wait_for_exit(5s)

    // The clock ticks five times a second, and can be a tick out at each end.
    (practiced, helped) = saved_times()
    most_lost = if is_power_lost { 5s } else { 0s }
    expect practiced == helped and time - most_lost - 200ms <= practiced <= time + 200ms
  })
}

test "a frozen machine saves no time for rounds that nobody was told of" with scenarios {
  scenarios.run(main.main, autostart: false, () => {
    clock = start_command("--minutes 1", has_terminal: true)
    press(clock, ana_and_ben, "ENGLISH then Spanish")
    clock.type_text(" ")
    scenarios.wait(2s)
    (frozen, counted) = each((130s, 3s), (25s, 28s))
    scenarios.main_host().pause(frozen)
    scenarios.wait(frozen + 1s)
    expect screen(clock).contains("Round 1")
    clock.type_text("\x1b\r")
    _ = clock.wait_for_exit(5s)

    (practiced, helped) = saved_times()
    expect practiced == helped and (practiced - counted).abs() <= 200ms
  })
}

test "a second clock can't share a tally, but can have its own" with scenarios {
  scenarios.run(main.main, autostart: false, () => {
    first = start_command("", has_terminal: true)
    press(first, ana_and_ben, "Table 1")
    second = start_command("", has_terminal: true)
    expect second.wait_for_exit(1s) == 1 and screen(second).contains("another clock")

    third = start_command("--folder upstairs --minutes 20", has_terminal: true)
    press(third, ana_and_ben + " ", "Round 1 · 10:00")
    for clock in [first, third] {
      clock.type_text("\x1b\r")
      expect clock.wait_for_exit(1s) == 0
    }
  })
}
