// The list of everyone and their tally.
import json
import ./fixtures { room_with }
import ./tally { Account, Tally }
import ./tally_file { Saved }
import ./view_fixtures { Wall, above_desk, down, full_room, new_ana, new_ben, new_mei, squeezed }

test "the tally shows what each person is owed" {
  var wall = Wall(new_ana + new_ben + " =")
  text = squeezed(wall.wait(8m))
  expect text.contains("[a] Ana yes Spanish → English 6 2 ahead 4")
  expect text.contains("[b] Ben yes English → Spanish 2 6 owed 4")
}

test "the list rounds a saved tally to the nearest minute, and gives a volunteer no balance" {
  ana = `"name":"Ana","speaks":["Spanish"],"practices":["English"],"practiced_seconds":600`
  ben = `"name":"Ben","speaks":["English"],"practices":["Spanish"],"practiced_seconds":600`
  vi = `"name":"Vi","speaks":["English"],"practiced_seconds":0`
  entries = [(ana, 629), (ben, 630), (vi, 3600)].map(((start, helped)) => {
    "\{{start},\"helped_seconds\":{helped}}"
  })

  (room, tally, _) = json.decode_saved<Saved>("\{\"people\":[{entries.join(",")}]}").restore()
  expect squeezed(Wall("", room, (80, 24), tally).press("=")).contains(
    each(
      "Ana Spanish → English 10 10 even",
      "Ben English → Spanish 10 11 owed 1",
      "Vi English → 0 60 volunteer",
    )
  )
}

test "the list has tonight's practice beside the total, even on the smallest screen" {
  var tally = Tally {}
  tally.accounts[0] = Account { practiced: 100m, helped: 100m }
  room = room_with(["Ana de la Cruz y Fernández: Spanish > English", "Ben: English > Spanish"])
  var wall = Wall(" =", room, each((60, 20), (80, 24), (120, 40)), tally)
  expect squeezed(wall.wait(8m)).contains(
    each("Practiced Helped Balance Tonight │", "│ Ana de", "102 106 owed 4 2 │", "6 2 ahead 4 6 │")
  )
}

test "the list marks a beginner's languages, which go below it if their column cuts them short" {
  var wall = Wall(new_ana + new_mei + "=")
  (size, expected) = each(
    ((60, 20), "│ Mei: English → French, Spanish (beginner)"),
    ((80, 24), "│ Mei: English → French, Spanish (beginner)"),
    ((100, 30), "Mei  yes  English → French, Spanish (beginner)"),
  )
  wall.session.resize(size)
  screen = wall.press(down)
  expect screen.contains(expected) and screen.count("(beginner)") == 1
}

test "the list's headings stay above their columns when names squeeze out the languages" {
  room = full_room(each(1, 8), 0, has_long_names: true)
  screen = Wall(" ", room, (60, 20), has_keys: true).press("=")
  heading = try screen.lines().first_where(line => line.contains("Here"))
  row = try screen.lines().first_where(line => line.contains("yes"))
  expect heading.cut_text("Here").0.char_count() == row.cut_text("yes").0.char_count()
}

test "someone can be checked out and have their details changed from the list" {
  var wall = Wall(new_ben + new_ana + "=" + down + "\r")
  expect wall.press("*").contains("Change details")
  expect wall.press("ny\r, welsh\r\r\r").contains("Not here:  [b]Benny")
  expect wall.app.evening.room.people[0].speaks == ["English", "Welsh"]
}

test "the tally list leaves room for the tables, the host's table and the help" {
  (size, tables) = each(((100, 30), 3), ((120, 40), 8), ((80, 24), 3))
  screen = Wall(" ", full_room(tables, 1), size, has_keys: true).press("=")
  for number in 1..=tables { expect above_desk(screen).contains("Table {number} ") }
  expect above_desk(screen).contains("With the host:  [h]H0.") and not screen.contains("page")
  expect screen.contains("Practiced")
    and screen.lines().last() is some(help)
    and help.contains("close")
}
