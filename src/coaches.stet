// Who coaches which school. Coordinators decide that, since it's the right to answer for students.
import calls { Seen }
import server/backend { After, Staff, Tx }
import server/members
import server/password_reset
import ./access
import ./account { UserName }
import ./account_mail
import ./schools
import ./state { database, State }

// Someone who coaches a school, or could.
pub data Coach {
  key id: Text,
  name: Text,
  email: Text,
  school_id: Text?,
  is_invited: Bool,
  is_coordinator: Bool,
}

// Lists everyone whose account isn't disabled. A coordinator may coach a school too.
export query list(_: Staff) -> List<Coach> {
  active = database.members().list().items.filter(member => not member.disabled)
  active.map(member => Coach {
    id: member.id,
    name: account.name_of(database.state(), member.id),
    email: member.name,
    school_id: database.state().coaches.get(member.id),
    is_invited: member.invited,
    is_coordinator: access.is_coordinator(member.role),
  })
}

// `seen` is the school that the coordinator saw them at, so a screen that's behind can't undo
// another coordinator's choice.
export mutation move(
  _: Staff,
  edit db: State,
  edit tx: Tx,
  coach_id: Text,
  seen: Seen<Text?>,
  school_id: Text?,
) {
  if not db.names.has(coach_id) {
    fail calls.not_found("That person's account has been removed.")
  }

  if school_id is not none and tx.members.get(coach_id)?.disabled == true {
    fail calls.invalid("That person's account has been disabled.")
  }

  seen.check_unchanged(db.coaches.get(coach_id), "Someone has just changed that coach's school.")
  match school_id {
    some(id) => db.coaches.put(coach_id, schools.find(db, id).id)
    none => db.coaches.remove(coach_id)
  }
}

// Mails them a link to choose a password. They find their school waiting when they sign in.
export mutation invite(
  _: Staff,
  school_id: Text,
  name: UserName,
  email: Text,
) -> After<Invitation, ()> {
  account_mail.check_can_send()
  After(Invitation { school_id, name, email })
}

data Invitation { school_id: Text, name: UserName, email: Text }

Invitation is backend.Change {
  fn save(self, staff: Staff, edit db: State, edit tx: Tx) {
    school = schools.find(db, @school_id)
    member = password_reset.invite(edit tx, @email, members.as_staff(staff), database)
    db.names.put(member.id, @name)
    db.coaches.put(member.id, school.id)
  }
}
