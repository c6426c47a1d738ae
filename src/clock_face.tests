import ./fixtures { exchange_room }
import ./tally { Tally }

fn face_after(time: Duration) -> List<Text> {
  var evening = Evening(exchange_room(2), Tally {}, 12m), session = ui.Session.new((80, 4))
  evening.start_or_pause()
  evening.advance(time)
  frame = session.render((edit provider) => with ui.View = edit provider { show(evening, 80, 3) })
  frame.text().lines().map(line => "{line.trim()}")
}

test "the countdown is drawn large" {
  expect face_after(83s)
    == ["▄ ▄   ▄▄▄ ▄▄▄", "█▄█ ▀ ▄▄█   █", "█ ▀ ▄▄█   █", "Round 1 · 4:37 until languages switch"]
}

test "each part of a round has its call" {
  expect face_after(200ms)[3] == "Round 1 · 6:00 NEW ROUND · FIND YOUR TABLE"
  expect face_after(6m)[3] == "Round 1 · 6:00 SWITCH LANGUAGES"
  expect face_after(7m)[3] == "Round 1 · 5:00 until tables change"
  expect face_after(11m)[3].starts_with("Round 1 · 1:00 FINISH UP")
  expect face_after(12m)[3].starts_with("Round 2 · 6:00 NEW ROUND")
}
