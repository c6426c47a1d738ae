// The round clock, and what it counts. Who sits where is tested in evening_*.tests.
import ./evening_fixtures { Step, started, take_step }
import ./fixtures { Skills, exchange_room, room_of, room_with }
import ./tally { Account }

test "a round switches halfway, shows the next tables for a minute, and then opens them" {
  var evening = started(exchange_room(4))
  first_tables = evening.room.tables
  evening.advance(6m - 1ms)
  expect evening.half() is :first and evening.left_in_half() == 1ms
  evening.advance(1ms)
  expect evening.half() is :second and evening.left_in_half() == 6m
  evening.advance(5m - 1ms)
  expect evening.upcoming is none
  evening.advance(1ms)
  announced = try evening.upcoming
  expect evening.room.tables == first_tables

  evening.advance(61s)
  expect evening.round == 2 and evening.elapsed == 1s and evening.room.tables == announced

  // One of each pair stays where they are.
  for table in announced {
    earlier = try first_tables.first_where(other => other.number == table.number)
    expect table.members.count(id => earlier.members.has(id)) == 1
  }
}

test "an even exchange leaves nobody owed" {
  var evening = started(exchange_room(8))
  evening.advance(1h)
  expect evening.tally.account(each(0..8))
    == Account { practiced: 30m, helped: 30m, practiced_tonight: 30m }
}

test "time isn't counted before the start, in a pause or when it's skipped" {
  var evening = Evening(exchange_room(2), Tally {}, 12m)
  evening.advance(1h)
  evening.skip()
  evening.start_or_pause()
  evening.start_or_pause()
  evening.advance(1h)
  expect evening.round == 1 and evening.elapsed == 0s
  for _ in 0..3 { evening.skip() }
  expect evening.round == 2 and evening.phase is :paused and evening.tally.accounts.is_empty()
}

test "the clock doesn't start without a table" {
  expect started(room_with(["Ana: Spanish > English", "Ken: Japanese"])).phase is :gathering
}

test "from round 2, those missing out are the learners who would end the round with no practice" (
  crowd: [Skills; 6],
  steps: List<Step>,
) {
  var evening = started(room_of(crowd))
  for step in steps {
    take_step(edit evening, step)
    var later = copy evening
    if later.phase is not :running { later.start_or_pause() }
    later.advance(12m - later.elapsed)
    learners =
      evening.room.present.keys().filter(id => not evening.room.people[id].practices.is_empty())
    expect evening.missing_out() == learners.sorted()
      .filter(id => evening.round >= 2 and later.tally.account(id).practiced == 0s)
  }
}

test "the tally agrees with someone who watches the room" (crowd: [Skills; 5], steps: List<Step>) {
  var evening = started(room_of(crowd)), watched = copy evening
  var practiced = List.filled(5, 0s), helped = List.filled(5, 0s)
  for step in steps {
    take_step(edit evening, step)
    :wait(ticks) = step else {
      take_step(edit watched, step)
      continue
    }

    for _ in 0..ticks {
      if watched.phase is not :running { break }
      for table in watched.room.tables {
        language = if watched.elapsed < 6m { table.turns.first } else { table.turns.second }
        speakers = table.members.filter(id => watched.room.people[id].speaks.has(language))
        if speakers == table.members { continue }
        for id in table.members {
          if speakers.has(id) or speakers.is_empty() { helped[id] += 5s }
          if not speakers.has(id) { practiced[id] += 5s }
        }
      }

      watched.advance(5s)
    }
  }

  for id in 0..5 {
    account = evening.tally.account(id)
    expect (account.practiced, account.helped) == (practiced[id], helped[id])
  }
}
