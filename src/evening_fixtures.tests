// Ways to start, drive and read an evening, for the tests in evening.tests and evening_*.tests.
import ./evening { Evening }
import ./fixtures { Skills, person_from, person_with }
import ./request { Request }
import ./room { PersonId, Room }
import ./tally { Tally }

pub fn started(take room: Room, take tally: Tally = Tally {}) -> Evening {
  var evening = Evening(room, tally, 12m)
  evening.start_or_pause()
  evening
}

pub fn welcome(edit evening: Evening, line: Str) {
  evening.check_in(evening.register(person_from(line)))
}

pub fn ask(edit evening: Evening, first: PersonId, second: PersonId) {
  evening.ask_for(Request { first, second })
}

pub fn groups_of(evening: Evening) -> List<List<PersonId>> {
  evening.room.tables.map(table => table.members).sorted()
}

pub fn next_groups_of(evening: Evening) -> List<List<PersonId>>? {
  (try evening.upcoming).map(table => table.members).sorted()
}

// Anything that the host or the clock can do. A number picks a person, or a time in steps of five
// seconds.
pub type Step = come_or_go(u8) | amend(u8, Skills) | wait(u8) | start_or_pause | skip | ask(u8, u8)

pub fn take_step(edit evening: Evening, step: Step) {
  count = evening.room.people.size
  match step {
    :come_or_go(n) => if evening.room.present.has(n % count) {
      evening.check_out(n % count)
    } else {
      evening.check_in(n % count)
    }
    :amend(n, skills) => evening.amend(
      n % count,
      person_with("P{n % count}", skills),
    ) catch :language_in_use {}
    :wait(n) => evening.advance(5s * n)
    :start_or_pause => evening.start_or_pause()
    :skip => evening.skip()
    :ask(a, b) => if a % count == b % count {
      evening.cancel_request()
    } else {
      ask(edit evening, a % count, b % count)
    }
  }
}
