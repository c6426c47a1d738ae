// The round clock, and what happens to the room and the tally as it runs. There are no ports here,
// so the caller says how much time has passed.
import graph
import ./grouping
import ./person { Person }
import ./planner { Planner }
import ./request { Obstacle, Request, Setback }
import ./room { Half, PersonId, Room, Table, are_apart }
import ./seating { Plan }
import ./tally { Tally, help_in, is_credited, practice_in }
import ./turn_rules

// How long before a round's end the next tables are shown.
const notice = 1m

pub type Phase = gathering | running | paused

// `tables_before` is what `upcoming` had when the host first asked, to go back to if they change
// their mind.
type PendingRequest { request: Request, tables_before: List<Table>? }

pub type Evening {
  pub readonly room: Room,
  pub readonly tally: Tally,
  pub readonly round_length: Duration,
  pub readonly phase: Phase = :gathering,
  // Tonight's rounds count from 1.
  pub readonly round: Size = 0,
  pub readonly elapsed: Duration = 0s,
  // The next round's tables. They're prepared while people gather, and near the end of each round.
  pub readonly upcoming: List<Table>? = none,
  // What each person in last week's tally was owed then.
  owed_at_start: List<Duration>,
  // Who was with the host when the latest round started.
  waited: List<PersonId> = [],
  // The host's request, until it's used up, canceled or dropped.
  pending: PendingRequest? = none,
  // This stays until the host has seen it.
  pub readonly setback: Setback? = none,
}
  claim @round_length >= 1m and 0s <= @elapsed <= @round_length
  // **The next tables can be opened,** whoever has come or gone since they were first planned.
  claim if @upcoming is some(tables) { @room.can_seat(tables) }
  claim if @upcoming is some(tables) { @room.shares_wait(tables, @waited) }
  // **The next tables have the two who were asked for together,** and both are here.
  claim if @request() is some(asked) {
    @room.present.has(asked.first)
      and @room.present.has(asked.second)
      and @setback is not some(:dropped(_))
      and if @upcoming is some(tables) { asked.is_met_by(tables) }
  }
  claim every method except [ask_for, cancel_request, advance] { keeps_request(old self, self) }
  claim every method {
    @round > old @round or (@round == old @round and @waited == old @waited)
  }
  // Only time on the clock changes anyone's tally.
  claim every method except [advance] {
    identical(@tally.accounts, old @tally.accounts)
      and identical(@tally.by_language, old @tally.by_language)
  }
  // What the host is told stays until it's dismissed, or they ask again.
  claim every method except [ask_for, refuse, dismiss_setback] {
    @setback == old @setback or (old @request() is not none and @setback is some(:dropped(_)))
  }
  // Nobody comes or goes, or has their details changed, unless the host says so.
  claim every method except [check_in, check_out] { @room.present == old @room.present }
  claim every method except [register, amend] { @room.people == old @room.people }

// **The two share a table in the next round, or the host is told why not.** Until then the request
// stands, and none appears by itself.
pub spec fn keeps_request(before: Evening, after: Evening) -> Bool {
  asked = before.request() else return after.request() is none
  if after.request() is not none {
    return after.request() == asked and after.round == before.round
  }

  after.setback is some(:dropped(_))
    or (after.round == before.round + 1 and asked.is_met_by(after.room.tables))
}

// **The round that's under way is just as it was,** with its tables, its clock and the tally.
pub spec fn is_same_round(before: Evening, after: Evening) -> Bool {
  identical(after.room, before.room)
    and identical(after.tally, before.tally)
    and after.phase == before.phase
    and after.round == before.round
    and after.elapsed == before.elapsed
}

pub fn Evening.new(take room: Room, take tally: Tally, round_length: Duration) -> Evening {
  require round_length >= 1m

  owed_at_start = List.filled_by(room.people.size, id => tally.account(id).owed())
  var evening = Evening { room, tally, round_length, owed_at_start }
  evening.prepare(none)
  evening
}

// The two whom the host wants together in the next round.
pub fn Evening.request(self) -> Request? { @pending?.request }

pub data Places { tables: List<Table>, with_host: Set<PersonId> }

// Where the wall says that people are. Before the clock starts, it's where they will be then.
pub fn Evening.places(self) -> Places {
  claim @room.has_one_place_each(result.tables, result.with_host)
  claim @phase is :gathering or result.tables == @room.tables

  if @phase is :gathering and @upcoming is some(tables) {
    return Places { tables, with_host: @room.left_out_of(tables) }
  }

  Places { tables: @room.tables, with_host: @room.with_host() }
}

// Who is here to practice, but has had none tonight and has none to come at their table. It's too
// soon to say so in the first round.
pub fn Evening.missing_out(self) -> List<PersonId> {
  if @round < 2 { return [] }
  tables = @places().tables
  @room.by_name().filter(id => {
    wanted = @room.people[id].practices
    @room.present.has(id)
      and not wanted.is_empty()
      and @tally.account(id).practiced_tonight == 0s
      and not tables.any(table => {
        table.members.has(id)
          and (wanted.has(table.turns.during(@half())) or wanted.has(table.turns.second))
      })
  })
}

pub fn Evening.half_length(self) -> Duration { @round_length / 2 }

pub fn Evening.half(self) -> Half {
  if @elapsed < @half_length() { :first } else { :second }
}

// The time until the languages switch, or else until the round ends.
pub fn Evening.left_in_half(self) -> Duration {
  match @half() {
    :first => @half_length() - @elapsed
    :second => @round_length - @elapsed
  }
}

fn Evening.notice_time(self) -> Duration { @round_length - min(notice, @round_length / 4) }

// The next point in the round at which something happens.
fn Evening.next_mark(self) -> Duration {
  [@half_length(), @notice_time()].first_where(mark => @elapsed < mark) else @round_length
}

pub fn Evening.start_or_pause(edit self) {
  match @phase {
    :gathering => @start_round()
    :running => @phase = :paused
    :paused => @phase = :running
  }
}

pub fn Evening.advance(edit self, time: Duration) {
  // **No slip in planning stops the clock,** apart from these.
  claim never panics except [
    // These count rounds and table numbers, and divide by the rounds since a meeting.
    Evening.start_round,
    seating.free_number,
    planner.Planner.partner_score,
    // The graph library is trusted to take the room's links and to match them.
    grouping.network_of,
    graph.Matcher.add_even,
    graph.Matcher.merge_blossoms,
    graph.Matcher.augment,
    // A trade recurses at most three deep, and the search of a small room ten.
    "deep recursion",
  ]

  spec is_within_round = (old @elapsed) + time < (old @round_length)
  claim if old @phase is not :running { identical(self, old self) }
  claim if is_within_round { identical(@room, old @room) and is_tallied(old self, self) }
  claim if is_within_round and old @phase is :running and time >= 0s {
    @elapsed == old @elapsed + time
  }

  // A longer time could pass the starts of two rounds.
  claim time >= @round_length or keeps_request(old self, self)

  var left = time
  while left > 0s and @phase is :running {
    invariant if is_within_round {
      identical(@room, old @room)
        and @phase == old @phase
        and @elapsed >= old @elapsed
        and @elapsed + left == old @elapsed + time
        and (left >= 0s or left == time)
    }

    invariant if is_within_round { is_tallied(old self, self) }
    invariant time >= @round_length
      or (@round == old @round and left <= time)
      or (@round == old @round + 1 and @elapsed + left <= time)

    mark = @next_mark()
    step = min(left, mark - @elapsed)
    @tally.credit(@room, @half(), step)
    @elapsed += step
    left -= step
    if @elapsed == mark { @reach_mark() }
  }
}

// **The tally keeps up with the clock.** The time between these two points in a round has been
// counted in the first language up to halfway, and in the second from there.
pub spec fn is_tallied(before: Evening, after: Evening) -> Bool {
  halfway = before.round_length / 2
  first = min(after.elapsed, halfway) - min(before.elapsed, halfway)
  second = max(after.elapsed, halfway) - max(before.elapsed, halfway)
  every id: PersonId {
    is_credited(
      before.tally.account(id),
      after.tally.account(id),
      practice_in(before.room, :first, id, first) + practice_in(before.room, :second, id, second),
      help_in(before.room, :first, id, first) + help_in(before.room, :second, id, second),
    )
  }
}

// Jumps to the next mark. The time that's skipped isn't counted for anyone.
pub fn Evening.skip(edit self) {
  if @phase is :gathering { return }
  @elapsed = @next_mark()
  @reach_mark()
}

fn Evening.reach_mark(edit self) {
  claim if old @elapsed < @round_length {
    is_same_round(old self, self)
  } else {
    @elapsed == 0s and @round <= old @round + 1
  }

  if @elapsed == @round_length { @start_round() } else { @prepare(none) }
}

// If there's no table to open, the clock stops until the host starts it again.
fn Evening.start_round(edit self) {
  // **Nobody starts two rounds running with the host** when a simple swap would share the wait.
  claim if @round != old @round {
    @room.shares_wait(@room.tables, old @waited) and every id: PersonId {
      @waited.has(id)
        == (@room.present.has(id) and every table in @room.tables { not table.members.has(id) })
    }
  }

  tables = @upcoming else @plan_next_round(none)
  spec planned = tables
  spec before = @room
  @room.close_tables()
  @elapsed = 0s
  if tables.is_empty() {
    @phase = :gathering
    return
  }

  @open_tables(seating.at_start(@planner(@tally), tables))
  proof room.opening_keeps_wait(before, @room, planned, @waited)
  @upcoming = none
  @pending = none
  @waited = @room.with_host().keys()
  @round += 1
  @tally.rounds += 1
  if @phase is :gathering { @phase = :running }
}

// Every table is opened here, whether at a round's start or after someone has come or gone.
fn Evening.open_tables(edit self, tables: [Table]) {
  proved require @room.can_add(tables)
  claim @room.tables == old @room.tables + tables

  // **Each pair and trio takes turns,** if both halves are still to be had.
  proved require @elapsed >= @round_length / 2 or every table in tables { @is_fair(table) }

  for done, table in tables {
    invariant @room.can_add(tables[done..]) and @room.tables == old @room.tables + tables[..done]

    // allow(slow-guard): it's proved to pass, and there are few tables.
    @room.open_table(table)
  }
}

spec fn Evening.is_fair(self, table: Table) -> Bool {
  turn_rules.is_fair(@room, @tally, table.members, table.turns, @round_length / 2)
}

// **Nothing is broken up.** Every table keeps its number, people and languages, and the clock
// hasn't moved or stopped.
pub spec fn is_undisturbed(before: Evening, after: Evening) -> Bool {
  after.phase == before.phase
    and after.round == before.round
    and after.elapsed == before.elapsed
    and every table in before.room.tables { after.room.tables.has(table) }
}

pub fn Evening.register(edit self, person: Person) -> PersonId {
  claim is_undisturbed(old self, self)
  claim if succeeds {
    not @room.present.has(result) and result == old @room.people.size
  }

  claim @room.people == if succeeds { old @room.people + [person] } else { old @room.people }

  id = @room.register(person)
  if @upcoming is some(tables) {
    proof room.newcomer_has_no_say(old @room, @room, tables, @waited)
  }

  id
}

pub fn Evening.amend(edit self, id: PersonId, person: Person) {
  claim is_undisturbed(old self, self)
  claim @room.people.size == old @room.people.size and every at, details in @room.people {
    details == if succeeds and at == id { person } else { (old @room.people)[at] }
  }

  @room.amend(id, person)
  @adjust(@upcoming.take())
}

pub fn Evening.check_in(edit self, id: PersonId) {
  claim every other: PersonId {
    @room.present.has(other) == (other == id or (old @room.present).has(other))
  }

  claim is_undisturbed(old self, self)

  @room.arrive(id)
  @adjust(@upcoming.take())
}

pub fn Evening.check_out(edit self, id: PersonId) {
  claim every other: PersonId {
    @room.present.has(other) == (other != id and (old @room.present).has(other))
  }

  claim @phase == old @phase and @round == old @round and @elapsed == old @elapsed
  claim every table in old @room.tables { table.members.has(id) or @room.tables.has(table) }

  // Even after the switch, if one of the two who are left of a trio has had the first half, the
  // other gets what's left of the second.
  claim if (old @room).table_of(id) is some(trio) {
    others = trio.members.filter(member => member != id)
    others.size < 2 or not @room.can_use(others, trio.turns.first) or any table in @room.tables {
      table.members == others and table.turns.first == trio.turns.first and @is_fair(table)
    }
  }

  announced = @upcoming.take()
  if @request() is some(asked) and (asked.first == id or asked.second == id) {
    @drop_request(:absent(id))
  }

  seat = @room.table_of(id)
  @room.leave(id)
  if seat is some(table)
      and seating.after_leaving(@planner(@tally), table, id, @elapsed) is some(rest) {
    prove @room.is_good_table(rest)
    prove every other in @room.tables { are_apart(table, other) }
    prove every other in @room.tables { are_apart(rest, other) }
    @open_tables([rest])
  }

  @adjust(announced)
}

// If this can't be met in the room as it is now, it's refused, and any earlier request stands.
pub fn Evening.ask_for(edit self, asked: Request) {
  claim is_same_round(old self, self)
  claim if @setback is none {
    @request() == asked
  } else {
    @setback is some(:refused(_)) and @request() == old @request() and @upcoming == old @upcoming
  }

  plan = @plan(@tables_to_keep(), asked)
  if plan.obstacle is some(obstacle) {
    @refuse(obstacle)
    return
  }

  if edit @pending is some(pending) {
    pending.request = asked
  } else {
    @pending = PendingRequest { request: asked, tables_before: @upcoming }
  }

  @setback = none
  if @upcoming is not none { @upcoming = plan.tables }
}

// The tables that a new request should keep where it can. If it replaces one, they're those that
// were announced before that, and any of the present ones that don't clash with them.
fn Evening.tables_to_keep(self) -> List<Table>? {
  replaced = @pending else return @upcoming
  earlier = replaced.tables_before else return @upcoming
  earlier + (try @upcoming).filter(table => earlier.all(other => are_apart(table, other)))
}

pub fn Evening.cancel_request(edit self) {
  claim is_same_round(old self, self) and @request() is none

  if @pending.take() is some(canceled) { @prepare(canceled.tables_before) }
}

pub fn Evening.refuse(edit self, obstacle: Obstacle) { @setback = :refused(obstacle) }

pub fn Evening.dismiss_setback(edit self) { @setback = none }

fn Evening.drop_request(edit self, obstacle: Obstacle) {
  proved require @request() is not none

  @pending = none
  @setback = :dropped(obstacle)
}

// Brings the seating up to date after someone has come, gone or changed their languages.
// `announced` is what `upcoming` had before that, which may no longer fit the room.
fn Evening.adjust(edit self, announced: List<Table>?) {
  claim is_undisturbed(old self, self) and @room.people == old @room.people
  claim identical(@tally, old @tally)

  if @phase is not :gathering {
    @open_tables(seating.for_those_waiting(@planner(@tally), @elapsed))
  }

  @prepare(announced)
}

// Plans the next round, if it's time to.
fn Evening.prepare(edit self, announced: List<Table>?) {
  if @phase is :gathering or @elapsed >= @notice_time() { @upcoming = @plan_next_round(announced) }
}

// The host's request is dropped if it can no longer be met.
fn Evening.plan_next_round(edit self, announced: List<Table>?) -> List<Table> {
  claim @room.can_seat(result) and @room.shares_wait(result, @waited)
  claim if @request() is some(asked) { asked.is_met_by(result) }
  claim is_same_round(old self, self) and @upcoming == old @upcoming

  plan = @plan(announced, @request())
  if plan.obstacle is some(obstacle) { @drop_request(obstacle) }
  plan.tables
}

// The next round is planned for the tally that this one will leave, and only this plan shares the
// wait. Before the clock starts, the tables on the wall are a preview, and don't count as
// announced.
fn Evening.plan(self, announced: List<Table>?, asked: Request?) -> Plan {
  is_in_round = @phase is not :gathering
  tally = if is_in_round { @tally_at_end() } else { @tally }
  planner = Planner {
    ..@planner(tally),
    waited: @waited,
    announced: if is_in_round { announced } else { none },
  }

  seating.for_new_round(planner, asked)
}

// This is only exact after the switch, which is when tables are announced.
fn Evening.tally_at_end(self) -> Tally {
  var tally = copy @tally
  tally.credit(@room, :second, @left_in_half())
  tally
}

fn Evening.planner(self, tally: Tally) -> Planner {
  Planner { room: @room, tally, half: @half_length(), owed_at_start: @owed_at_start }
}
