// What the host is doing at the keyboard, and what that does to the evening.
import ./evening { Evening }
import ./keys { Keys }
import ./person { Person }
import ./request { Request }
import ./room { PersonId }

// If the program hasn't run for longer than this, it can't know whether people went on talking.
const max_gap = 30s

// Someone's details as they're being typed. `id` is none for someone new.
pub data Form {
  id: PersonId? = none,
  name: Text = "",
  speaks: Text = "",
  practices: Text = "",
  beginner_in: Text = "",
  problem: Text = "",
}

// What's shown below the tables. The tally list may have the first of two people for a request.
pub type Desk =
  | idle
  | tally(picked: PersonId?)
  | form(Form)
  | confirm_leaving(PersonId)
  | confirm_quit

pub data App {
  evening: Evening,
  keys: Keys,
  desk: Desk = :idle,
  selected_row: Size = 0,
  // The program's running time at the last tick.
  last_tick: Duration = 0s,
}

pub fn App.tick(edit self, running_time: Duration) {
  // **A long freeze counts for nothing,** now or at a later tick.
  spec stretch = running_time - old @last_tick
  claim if stretch > 30s { identical(@evening, old @evening) }
  claim @last_tick == running_time

  // A shorter one is counted in full.
  spec before = old @evening
  claim if before.phase is :running
      and 0s <= stretch <= 30s
      and before.elapsed + stretch < before.round_length {
    @evening.elapsed == before.elapsed + stretch and evening.is_tallied(before, @evening)
  }

  claim evening.keeps_request(before, @evening)

  gap = running_time - @last_tick
  if gap <= max_gap { @evening.advance(gap) }
  @last_tick = running_time
}

// A slip of the finger mustn't end a conversation, so that case waits to be confirmed.
pub fn App.check_in_or_out(edit self, id: PersonId) {
  claim evening.is_undisturbed(old @evening, @evening)

  if not @evening.room.present.has(id) {
    @evening.check_in(id)
    @keys.assign(id, @evening.room, @evening.tally)
  } else if @evening.room.table_of(id) is none {
    @evening.check_out(id)
  } else {
    @desk = :confirm_leaving(id)
  }
}

// In the tally list, picking two people asks for them to sit together, and picking one twice
// cancels.
pub fn App.pick(edit self, id: PersonId) {
  claim evening.is_same_round(old @evening, @evening)

  :tally(picked) = @desk else return
  if not @evening.room.present.has(id) {
    @evening.refuse(:absent(id))
  } else if picked is some(first) {
    @desk = :tally(none)
    if first == id {
      @evening.cancel_request()
    } else {
      @evening.ask_for(Request { first, second: id })
    }
  } else {
    @desk = :tally(id)
  }
}

pub fn App.open_form_for(edit self, id: PersonId) {
  details = @evening.room.people[id]
  @desk = :form(Form {
    id,
    name: details.name,
    speaks: details.speaks.join(", "),
    practices: details.practices.join(", "),
    beginner_in: details.beginner_in.join(", "),
  })
}

// The form stays open, with the reason, if it's refused.
pub fn App.submit(edit self, form: Form) {
  // **No form breaks anything up,** whether it adds someone, changes their details or is refused.
  claim evening.is_undisturbed(old @evening, @evening)

  @apply(form) catch e {
    problem: Text = match e {
      person.Invalid(reason) => reason.message()
      room.Refusal(reason) => reason.message
    }

    @desk = :form(Form { ..form, problem })
    return
  }

  @desk = :idle
}

fn App.apply(edit self, form: Form) {
  details = Person(form.name, form.speaks, form.practices, form.beginner_in)
  if form.id is some(id) {
    @evening.amend(id, details)
  } else {
    @check_in_or_out(@evening.register(details))
  }
}
