// These tests run whole evenings, since variety only shows from one round to the next.
import random
import ./evening { Evening }
import ./evening_fixtures { Step, started, take_step }
import ./fixtures { Skill, Skills, room_of, room_with }
import ./room { PersonId }
import ./seating_model { may_use }
import ./tally { Account }

const bilinguals: List<Text> = ["Ana: Spanish, French > English", "Ben: English > Spanish, French"]

test "someone who practices two languages with the same partner gets each in turn" {
  var evening = started(room_with(bilinguals))
  for round in 1..=6 {
    second: Text = if round % 2 == 1 { "Spanish" } else { "French" }
    expect evening.room.tables.map(table => table.turns) == [Turns { first: "English", second }]
    evening.advance(12m)
  }

  expect evening.tally.account(each(0, 1))
    == Account { practiced: 36m, helped: 36m, practiced_tonight: 36m }
}

test "what they've practiced with other partners counts too" {
  others: List<Text> = [
    "Al: Spanish > English",
    "Abe: Spanish > English",
    "Bo: English > Spanish",
    "Bea: English > Spanish",
  ]
  var evening = started(room_with(bilinguals + others)), spanish = 0, french = 0
  for _ in 0..12 {
    table = try evening.room.table_of(1)
    languages = [table.turns.first, table.turns.second]
    if table.members == [0, 1] and spanish > french { expect languages.has("French") }
    spanish += languages.count(language => language == "Spanish")
    french += languages.count(language => language == "French")
    evening.advance(12m)
  }

  expect french > 0
}

// The minutes for which each person has sat at a table in each language.
type Watcher { minutes: Map<(PersonId, Text), Int> = Map() }

// No language that the table leaves unused would serve the same learners, and has had less of their
// time. The two who are left of a trio may keep its languages.
fn Watcher.expect_variety(self, before: Evening, after: Evening) {
  room = after.room
  for table in room.tables {
    used = [table.turns.first, table.turns.second]
    kept = before.room.tables
      .filter(old_table => table.members.all(id => old_table.members.has(id)))
      .flat_map(old_table => [old_table.turns.first, old_table.turns.second])
    for language in used.filter(one => after.round != before.round or not kept.has(one)) {
      learners = table.members.filter(id => room.people[id].practices.has(language))
      for other in room.people[learners[0]].practices.filter(one => not used.has(one)) {
        if table.members.filter(id => room.people[id].practices.has(other)) == learners
            and may_use(room, table.members, other) {
          expect @total(learners, language) <= @total(learners, other)
        }
      }
    }
  }
}

fn Watcher.total(self, ids: [PersonId], language: Text) -> Int {
  ids.sum(id => @minutes.get((id, language)) else 0)
}

test "whatever happens, a table opens with the least practiced of languages that serve it equally" (
  seed: Int,
) {
  var rng = random.new(seed), tally = Tally {}, watcher = Watcher {}
  skills: List<Skill> = [:lacks, :speaks, :speaks, :practices, :practices, :begins]
  crowd = List.filled_by(2 + rng.below(5), _ => {
    var drawn: Skills = [:lacks; 4]
    for at in 0..4 { drawn[at] = skills[rng.below(6)] }
    drawn
  })

  for id in 0..crowd.size {
    tally.accounts[id] = Account { practiced: 1h, helped: 1h * rng.below(3) }
  }

  var evening = started(room_of(crowd), tally)
  for _ in 0..120 {
    before = evening
    if evening.phase is :gathering or rng.below(10) == 0 {
      take_step(edit evening, [Step.come_or_go(u8(rng.below(6))), :skip][rng.below(2)])
      if evening.phase is :gathering { evening.start_or_pause() }
    } else {
      for table in evening.room.tables {
        language = if evening.elapsed < 6m { table.turns.first } else { table.turns.second }
        for id in table.members { watcher.minutes.increment((id, language)) }
      }

      evening.advance(1m)
    }

    watcher.expect_variety(before, evening)
  }
}
