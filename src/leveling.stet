// Keeps people who have the same languages about level on the tally. The planner's score can't,
// since it hardly tells two debts apart once both are large. Such people can always take each
// other's seats, so this costs no table or seat.
part of planner

// Two people are about level while their tallies are within this many rounds of each other. With
// fewer, they'd switch seats so often that their partners would repeat.
const level_rounds = 3

// Someone, and the group that they're in.
type Place { id: PersonId, group: Group }

// The places of two people who are alike, before and after they take each other's.
type Switch { one: Place, other: Place, one_after: Place, other_after: Place }

// What the round after this one is likely to add to what each person is owed.
type Outlook = Map<PersonId, Duration>

// Starting with whoever is owed most, each person may switch with someone who is owed less.
fn Planner.level(self, groups: [Group]) -> List<Group> {
  proved require every group in groups { is_workable(@room, group) }
  proved require every id: PersonId { seat_count(groups, id) <= 1 }
  claim has_same_seats(groups, result) and every group in result { is_workable(@room, group) }

  var outlook = @outlook(groups), search = Search { planner: self, groups }
  for id in groups.flatten().sorted_by(id => -@owed(id)) {
    repairs = @switches(search.groups, id, other => @owed(other) < @owed(id)).filter_map(switch => {
      (try @narrowing(switch, outlook), @freshening(switch), switch.other.id)
    })

    (_, _, other) = repairs.max() else continue
    search.switch_seats(id, other)
    (outlook[id], outlook[other]) = (outlook.get(other) else 0s, outlook.get(id) else 0s)
  }

  // Those whose partners have changed may find fresher ones in a seat that's just as good.
  for id in search.groups.filter(group => not groups.has(group)).flatten() {
    choices = @switches(search.groups, id, _ => true).filter_map(switch => {
      if @only_freshens(switch) { (@freshening(switch), switch.other.id) } else { none }
    })

    (_, other) = choices.max() else continue
    search.switch_seats(id, other)
  }

  search.groups
}

// Those who wait now are due a seat in the next round, which may be better or worse than any now.
fn Planner.outlook(self, groups: [Group]) -> Outlook {
  proved require every group in groups { is_workable(@room, group) }
  proved require every id: PersonId { seat_count(groups, id) <= 1 }

  waited = groups.filter(group => group.size == 1).flatten()
  var next = Search { planner: Planner { ..self, waited }, groups }
  while next.best_swap() is some(swap) { next.trade(swap) }

  var outlook = Map<PersonId, Duration>()
  for group in next.groups {
    for id in group { outlook[id] = @debt_change(Place { id, group: copy group }) }
  }

  outlook
}

// The switches that someone could make with those of the `wanted` people who are like them.
fn Planner.switches(
  self,
  groups: [Group],
  id: PersonId,
  wanted: fn(PersonId) -> Bool,
) -> List<Switch> {
  proved require every group in groups { is_workable(@room, group) }
  claim every switch in result { is_switch(@room, switch) }

  one = Place { id, group: groups.first_where(group => group.has(id)) else return [] }
  var switches = List<Switch>()
  for group in groups {
    invariant every switch in switches { is_switch(@room, switch) }

    for twin in group {
      if group.has(id) or not wanted(twin) { continue }
      if not @room.people[id].is_like(@room.people[twin]) { continue }
      other = Place { id: twin, group: copy group }
      switches.push(Switch {
        one: copy one,
        other,
        one_after: other.taken_by(id),
        other_after: one.taken_by(twin),
      })
    }
  }

  switches
}

// How much a switch would narrow the gap between its two people, of whom the first is owed more.
// Returns none if they should stay where they are.
fn Planner.narrowing(self, switch: Switch, outlook: Outlook) -> Duration? {
  proved require is_switch(@room, switch)

  Switch { one, other, one_after, other_after } = switch
  round = 2 * @half
  gap = @owed(one.id) - @owed(other.id)
  if_kept = gap + @debt_change(one) - @debt_change(other)
  if if_kept <= level_rounds * round { return none }

  // A wide gap closes by a round each evening, or faster if partners are no less fresh for it.
  first_gap = (@owed_at_start.get(one.id) else 0s) - (@owed_at_start.get(other.id) else 0s)
  if if_kept <= first_gap - round and @freshening(switch) < 0 { return none }

  // An even exchange does as much for the tally as the host's table, so the next round decides.
  narrowing = if_kept - (gap + @debt_change(one_after) - @debt_change(other_after)).abs()
  is_better_next =
    switch.has_host() and (outlook.get(other.id) else 0s) < (outlook.get(one.id) else 0s)
  is_better = narrowing > 0s or (narrowing == 0s and is_better_next)
  if is_better and @allows(switch) { narrowing } else { none }
}

fn Planner.only_freshens(self, switch: Switch) -> Bool {
  proved require is_switch(@room, switch)

  @freshening(switch) > 0
    and not switch.has_host()
    and @debt_change(switch.one_after) == @debt_change(switch.one)
    and @debt_change(switch.other_after) == @debt_change(switch.other)
    and @allows(switch)
}

// Announced tables, sharing the wait and everyone's first turn of the evening come first.
fn Planner.allows(self, switch: Switch) -> Bool {
  proved require is_switch(@room, switch)

  Switch { one, other, one_after, other_after } = switch
  not @announced_tables().any(table => table.members.has(one.id) or table.members.has(other.id))
    and (@waits_again(one)
      or @waits_again(other)
      or not (@waits_again(one_after) or @waits_again(other_after)))
    and @without_turn(one_after.group) + @without_turn(other_after.group)
      <= @without_turn(one.group) + @without_turn(other.group)
}

fn Planner.waits_again(self, place: Place) -> Bool {
  place.is_with_host() and @waited.has(place.id)
}

// How many of this group would still have had no practice tonight.
fn Planner.without_turn(self, group: Group) -> Size {
  proved require @room.knows(group)

  group.count(id => @tally.account(id).practiced_tonight == 0s and not @gives_turn(group, id))
}

fn Planner.owed(self, id: PersonId) -> Duration { @tally.account(id).owed() }

// What a whole round in this place would add to what the person is owed.
fn Planner.debt_change(self, place: Place) -> Duration {
  proved require is_place(@room, place)

  if place.is_with_host() { return 0s }
  guests = fairness.guests(@room, @tally, place.group)
  turns = fairness.choose_turns(guests, @half) else return 0s
  table = Table { number: 0, members: place.group, turns }
  var change = 0s
  for half in Half.all {
    role = tally.role(@room, table, half, place.id)
    if role.is_help { change += @half }
    if role.is_practice { change -= @half }
  }

  change
}

// What a switch would do to the score for fresh partners.
fn Planner.freshening(self, switch: Switch) -> Int {
  proved require is_switch(@room, switch)

  @freshness(switch.one_after)
    + @freshness(switch.other_after)
    - @freshness(switch.one)
    - @freshness(switch.other)
}

fn Planner.freshness(self, place: Place) -> Int {
  proved require place.group.size <= 3
  claim -30_000 <= result <= 30_000

  place.group.sum(id => if id == place.id { 0 } else { @partner_score(place.id, id) })
}

fn Place.is_with_host(self) -> Bool { @group.size == 1 }

fn Place.taken_by(self, id: PersonId) -> Place {
  claim result.id == id and result.group.has(id)
  claim every member in result.group { member == id or @group.has(member) }
  claim if @group.has(@id) { result.group.size <= @group.size }

  Place { id, group: after_move(@group, @id, id) }
}

fn Switch.has_host(self) -> Bool { @one.is_with_host() or @other.is_with_host() }

spec fn is_place(room: Room, place: Place) -> Bool {
  room.knows(place.group) and place.group.size <= 3 and place.group.has(place.id)
}

spec fn is_switch(room: Room, switch: Switch) -> Bool {
  is_place(room, switch.one)
    and is_place(room, switch.other)
    and is_place(room, switch.one_after)
    and is_place(room, switch.other_after)
}

// As with any trade, it's only made if it leaves both groups a language.
fn Search.switch_seats(edit self, a: PersonId, b: PersonId) {
  claim identical(@planner, old @planner) and has_same_seats(old @groups, @groups)

  one = Seat { group: @groups.find_where(group => group.has(a)) else return, occupant: a }
  other = Seat { group: @groups.find_where(group => group.has(b)) else return, occupant: b }
  if one.group != other.group and @gain(one, b) is not none and @gain(other, a) is not none {
    @trade([one, other])
  }
}
