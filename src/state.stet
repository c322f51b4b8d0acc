// What the server saves, and the rules that every change has to follow.
import server/members
import server/private_rows { Private }
import server/saved_state
import server/store
import ./book { Handover, Marks }
import ./crossing { Crossing, Shift }
import ./roles { Role }
import ./rules

// A form shows the message that follows each `where`.
pub type UserName = Text
  where not it.is_blank() and it.char_count() <= 100, "Enter a name of up to 100 characters."

pub type State {
  // By user id. Other people are shown these, and not email addresses.
  pub names: store.Table<Text, UserName> = store.Table(),
  pub crossings: store.Table<Text, Crossing> = store.Table(),  // by id
  pub shifts: store.Table<Text, Shift> = store.Table(),        // each crossing's current one

  // The first list of a handover that's under way, by crossing. Its owner is its author.
  pub sealed_lists: store.Table<Text, Private<Marks>> = store.Table(),
  pub handovers: store.Table<(Text, Int), Handover> = store.Table(),  // by crossing and number
}

pub State is store.Tables

pub fn State.shift_at(self, crossing_id: Str) -> Shift {
  @shifts.get(crossing_id) else panic("a crossing is opened with its first shift")
}

pub const database = saved_state.Database<State>.new()

// Users sign in with an email address that they've shown is theirs. Their session is in a cookie.
pub const store_options: saved_state.Options = saved_state.Options {
  members: members.Options {
    token_transport: :cookie,
    names: :confirmed_emails,
    top_role: Role.admin.rank(),  // This lets one admin remove another who has left.
  },
}

pub State is saved_state.Stored {
  keeps_members = true
  keeps_jobs = true
  staff_role = Role.inspector.rank()  // The lowest rank for an export that takes `Staff`.

  // This runs after every change. If a rule is broken, nothing is saved.
  fn rules(before: State, after: State, edit tx: saved_state.Tx) {
    State { names, crossings, shifts, sealed_lists: _, handovers: _ } = after
    is_inspector = tx.role >= Role.inspector.rank()

    only_own_name = names.all_changes(before.names, (member_id, _, _) => member_id == tx.user_id)
    tx.guard_rule("only an inspector can set someone else's name", only_own_name or is_inspector)

    same_crossings = crossings.all_changes(before.crossings, (_, _, _) => false)
    kept_crossings =
      tx.keeps_rule("only an inspector sets up a crossing", is_inspector or same_crossings)
    proved require kept_crossings

    right_keepers = shifts.all_changes(before.shifts, (id, _, shift) => {
      rules.has_right_keepers(shift, crossings.get(id), tx.user_id)
    })

    kept_keepers =
      tx.keeps_rule("the keeper on duty hands over to one who's posted there", right_keepers)
    proved require kept_keepers
  }
}
