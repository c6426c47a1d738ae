// The host's request that two people sit together, and how the next round makes room for it.
import ./grouping { Group }
import ./planner { Planner }
import ./room { PersonId, Room }

// The two are in the order in which they were picked.
pub data Request { first: PersonId, second: PersonId } where first != second

// Why a request can't be met. With `due_a_seat`, that person would wait for a second round running.
pub type Obstacle =
  | absent(PersonId)
  | no_language
  | no_speaker
  | costs_table
  | costs_seat
  | due_a_seat(PersonId)

// What the host is told of a request that couldn't be taken, or couldn't be kept.
pub type Setback = refused(Obstacle) | dropped(Obstacle)

// The most tables around which the rest of the room is planned, since each takes as long as
// planning a round.
const most_plans = 4

pub fn Request.is_within(self, group: [PersonId]) -> Bool {
  group.has(@first) and group.has(@second)
}

// Returns groups that have the two together, with as many tables and seats as the `usual` ones, and
// with the wait shared. Their table is settled first, and everyone else is planned as ever.
pub fn Request.regroup(self, planner: Planner, usual: [Group]) -> List<Group> {
  room = planner.room
  for id in [@first, @second] {
    if not room.present.has(id) { fail Obstacle.absent(id) }
  }

  if usual.any(group => @is_within(group)) { return usual }

  choices = @possible_tables(planner)
  if choices.is_empty() {
    fail if @has_beginner(room) { Obstacle.no_speaker } else { Obstacle.no_language }
  }

  var obstacle = Obstacle.costs_table, plans = 0
  for table in choices {
    others = room.present.keys().filter(id => not table.has(id))

    // A split is much quicker than a plan, and rules out most of the thirds who won't do.
    rough = grouping.split(room, others).filter(group => group.size > 1)
    if rough.size + 1 < usual.size { continue }
    if obstacle is :costs_table { obstacle = :costs_seat }
    if table.size == 3 and seats(rough) + 3 < seats(usual) { continue }
    if plans == most_plans { break }
    plans += 1

    due = others.filter(id => is_due_a_seat(planner, id, table))
    groups = Planner { ..planner, seated_first: due }.groups(others)
    if seats(groups) + table.size < seats(usual) { continue }

    left_out = others.filter(id => not groups.any(group => group.has(id)))
    if table.size == 2 and left_out.any(id => can_talk(planner, with_member(table, id))) {
      continue
    }

    obstacle =
      :due_a_seat(left_out.first_where(id => due.has(id)) else return groups + [copy table])
  }

  fail obstacle
}

// The two alone come first, and then the two with each third, starting with those who waited and
// then with the best. Of thirds who are alike in their languages and their wait, one stands for
// all.
fn Request.possible_tables(self, planner: Planner) -> List<Group> {
  pair = with_member([@first], @second)
  thirds = planner.room.present.keys()
    .filter(id => not pair.has(id))
    .sorted_by(id => (planner.waited.has(id), planner.score(with_member(pair, id)) else 0))

  var tables: List<Group> = [pair], tried = List<PersonId>()
  for id in thirds.reversed() {
    if tried.any(other => are_alike(planner, id, other)) { continue }
    tried.push(id)
    tables.push(with_member(pair, id))
  }

  tables.filter(table => can_talk(planner, table))
}

fn are_alike(planner: Planner, a: PersonId, b: PersonId) -> Bool {
  (one, other) = (planner.room.people[a], planner.room.people[b])
  planner.waited.has(a) == planner.waited.has(b)
    and one.speaks == other.speaks
    and one.practices == other.practices
    and one.beginner_in == other.beginner_in
}

// One of the two is a beginner in a language that the other lists.
fn Request.has_beginner(self, room: Room) -> Bool {
  (one, other) = (room.people[@first], room.people[@second])
  one.beginner_in.any(language => other.lists(language))
    or other.beginner_in.any(language => one.lists(language))
}

// They waited last time, and could take the seat of someone at this table who didn't.
fn is_due_a_seat(planner: Planner, id: PersonId, table: Group) -> Bool {
  planner.waited.has(id) and table.any(other => {
    not planner.waited.has(other)
      and can_talk(planner, table.filter(member => member != other) + [id])
  })
}

fn with_member(group: [PersonId], id: PersonId) -> Group {
  var larger = copy group
  larger.push(id)
  larger.sort()
  larger
}

fn can_talk(planner: Planner, group: Group) -> Bool { planner.score(group) is not none }

fn seats(groups: [Group]) -> Int { groups.sum(group => group.size) }
