// These tests run the real main on a fake terminal. Time is simulated, so waiting takes no time.
import sockets { FakeSignals }
import system { FakeDisk, FakeEnv, FakeLog, FakeStdin, FakeStdout }
import unix { FakeTerminal }

with Env = FakeEnv.new(),
  Fs, Disk, FileInfo, FileControl = FakeDisk.new(),
  Log = FakeLog.new(),
  Signals = FakeSignals.new(),
  Stdin = FakeStdin { input: [], stays_open: true },
  Stdout, Console = FakeStdout.new(),
  Terminal = FakeTerminal.new()

test "Esc and Enter quit, and the terminal is put back" {
  // If the keys were lost, the program would rightly keep running.
  run_as_written()
  Stdin.after(1s, "\x1b")
  Stdin.after(2s, "\r")
  expect main() == 0 and Terminal.mode is :normal
  expect Stdout.out.contains("WELCOME")
}

test "Ctrl-C isn't a success" {
  run_as_written()
  Stdin.after(1s, "\x03")
  expect main() == 130
}

test "the terminal is put back after SIGTERM, and the last change is saved" {
  run_as_written()  // If the signal were lost, the program would rightly keep running.
  Stdin.after(500ms, "+Ana\rThai\r\r\r")
  Signals.after(1s, :term)
  _ = main()
  expect Terminal.mode is :normal and Signals.exit_signal == :term
  expect Fs.files["language-table/tally.json"].contains("Ana")
}

test "it says so if there's no terminal" {
  Terminal.attached = false
  expect main() == 1 and Log.lines.any(line => line.contains("can't use the terminal"))
}

test "a round's length that makes no sense is refused before the tally's folder is made" {
  run_as_written()
  (minutes, message) =
    each(("0", "--minutes must be at least 1"), ("ten", "--minutes has to be an integer"))
  Env.arguments = ["--minutes", minutes]
  expect main() == 2 and Log.lines.any(line => line.contains(message))
  expect not io.exists("language-table")
}

test "a tally that can't be saved gets a warning, and is printed at the end" {
  run_as_written()
  Fs.free_bytes = 0
  Stdin.after(1s, "+Ana\rThai\r\r\r")
  Stdin.after(7s, "\x1b\r")
  expect main() == 1
  expect Stdout.out.contains("being saved") and Stdout.out.contains(`"name": "Ana"`)
}

test "a damaged file is left alone" {
  run_as_written()
  Fs.files["language-table/tally.json"] = copy "shopping list".bytes
  expect main() == 1 and Fs.files["language-table/tally.json"] == "shopping list"
  expect Log.lines.any(line => line.contains("can't use tally.json"))
}

test "the bell rings at the start, the switch and the next round" {
  run_as_written()
  Env.arguments = ["--minutes", "1"]
  Stdin.after(1s, "+Ana\rThai\r\r\r+Ben\r\rThai\r\r ")
  Stdin.after(65s, "\x1b\r")
  expect main() == 0 and Stdout.out.count(byte => byte == 7) == 3
}

test "a file whose rounds can't be counted on from is refused before the evening starts" {
  run_as_written()
  ana = `{"name":"Ana","key":"a","speaks":["Thai"],"last_met":{"Ben":72057594037927936}}`
  ben = `{"name":"Ben","key":"b","practices":["Thai"]}`
  Fs.files["language-table/tally.json"] = concat([`{"people":[`, ana, ",", ben, "]}"])
  Stdin.after(1s, "ab \x03")
  expect main() == 1 and Log.lines.any(line => line.contains("Ana: A round's number is too large."))
}
