// What the host is doing at the keyboard, and what that does to the evening.
import ./evening { Evening }
import ./keys { Keys }
import ./person { Person }
import ./room { PersonId }

// Someone's details as they're being typed.
pub data Form { name: Text = "", speaks: Text = "", practices: Text = "", problem: Text = "" }

// What's shown below the tables.
pub type Desk = idle | form(Form) | confirm_leaving(PersonId) | confirm_quit

pub data App {
  evening: Evening,
  keys: Keys,
  desk: Desk = :idle,
  // The program's running time when the evening was last advanced.
  last_tick: Duration = 0s,
}

pub fn App.tick(edit self, running_time: Duration) {
  @evening.advance(running_time - @last_tick)
  @last_tick = running_time
}

// A slip of the finger mustn't end a conversation, so that case waits to be confirmed.
pub fn App.check_in_or_out(edit self, id: PersonId) {
  if not @evening.room.present.has(id) {
    @evening.check_in(id)
    @keys.assign(id, @evening.room, @evening.tally)
  } else if @evening.room.table_of(id) is none {
    @evening.check_out(id)
  } else {
    @desk = :confirm_leaving(id)
  }
}

// The form stays open, with the reason, if it's refused.
pub fn App.submit(edit self, form: Form) {
  @apply(form) catch e {
    problem: Text = match e {
      person.Invalid(reason) => reason.message()
      room.Refusal(reason) => reason.message
    }

    @desk = :form(Form { ..form, problem })
    return
  }

  @desk = :idle
}

fn App.apply(edit self, form: Form) {
  details = Person(form.name, form.speaks, form.practices)
  @check_in_or_out(@evening.register(details))
}
