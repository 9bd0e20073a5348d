// Who may do what. Handlers look inside rows only through these functions.
import error
import settings
import sha256
import server/http { SignedIn }
import server/private_rows { Private, Reader }
import server/saved_state { Tx }
import ./indexed_text { IndexedText }
import ./school { Role, School }
import ./state { State }

pub type Action = see_school | study | teach | manage

table may(role: Role, action: Action) -> Bool {
  _        | :see_school      => true
  :student | :study           => true
  :teacher | :study or :teach => true
  :head    | _                => true
  _        | _                => false
}

const shortest_founding_key = 16

// The operator's key. If they've set none, nobody may found a school.
pub type FoundingKey { secret: settings.Secret? }

pub fn FoundingKey.from_settings() -> FoundingKey {
  secret = settings.secret("FOUNDING_KEY")
  if secret is some(key) and key.expose().char_count() < shortest_founding_key {
    fail settings.invalid("FOUNDING_KEY", "must have at least {shortest_founding_key} characters")
  }

  FoundingKey { secret }
}

pub fn permit_founding(key: FoundingKey, offered: Str?) {
  claim succeeds
    == (key.secret is some(secret)
      and offered is some(sent)
      and sent.bytes == secret.expose().bytes)

  if key.secret is some(secret)
      and offered is some(sent)
      and sha256.constant_time_eq(sent, secret.expose()) {
    return
  }

  fail error.forbidden("founding a school takes the operator's key", code: "founding_not_allowed")
}

// A member's right to act in one school.
pub check InSchool {
  reader: Reader,
  member: Text,
  pub readonly school: Text,
  pub readonly role: Role,
}

// To a stranger, the school doesn't exist.
fn enter(state: State, member: Str, school: Str, action: Action) -> InSchool {
  claim if succeeds {
    state.role(school, member) == result.role and result.member == member
  }

  claim if succeeds { result.school == school and result.reader.owner == school }
  claim succeeds == (state.role(school, member) is some(role) and may(role, action))
  claim if succeeds and action == :teach { result.role is :teacher | :head }
  claim if succeeds and action == :manage { result.role == :head }

  role = error.found(state.role(school, member))
  if not may(role, action) {
    fail error.forbidden("your role doesn't allow this", code: "not_allowed")
  }

  InSchool { reader: private_rows.read_as(school), member, school, role }
}

pub fn to_read(state: State, caller: SignedIn<Text>, school: Str, action: Action) -> InSchool {
  enter(state, caller.id, school, action)
}

pub fn to_change(state: State, tx: Tx, school: Str, action: Action) -> InSchool {
  enter(state, tx.user_id, school, action)
}

pub fn InSchool.details(self, state: State) -> School {
  stored = state.schools.get(@school) else panic("a role's school exists")
  stored.read(@reader) else panic("a school owns its row")
}

pub fn InSchool.text(self, state: State) -> Frozen<IndexedText> {
  stored = state.texts.get(@school) else fail error.not_found("the school has no text yet")
  stored.read(@reader) else panic("a school owns its text")
}

// A head can't change their own role, so a school always has one.
pub fn permit_role_change(state: State, tx: Tx, school: Str, person: Str) {
  _ = to_change(state, tx, school, :manage)
  if state.role(school, person) is none { fail error.not_found() }
  if person == tx.user_id {
    fail error.conflict("only another head can change your role", code: "own_role")
  }
}

// The right to work with one student's records.
pub check Student { reader: Reader, pub readonly school: Text, pub readonly id: Text }
  where reader.owner == id

pub fn InSchool.student(self, state: State, id: Str) -> Student {
  claim succeeds
    == (state.role(@school, id) == :student and (id == @member or @role is :teacher | :head))

  claim if succeeds {
    result.school == @school and result.id == id and result.reader.owner == id
  }

  is_allowed = id == @member or may(@role, :teach)
  if not is_allowed or state.role(@school, id) != :student { fail error.not_found() }
  Student { reader: private_rows.read_as(id), school: @school, id }
}

// Rule 7, in its own words. Nothing calls this: it's here to be proved.
pub fn admits_just_a_student_and_their_teachers(
  state: State,
  caller: SignedIn<Text>,
  school: Str,
  id: Str,
) -> Bool fails nothing {
  claim result

  is_teacher = state.roles.get((school, caller.id)) is some(:teacher | :head)
  may_see = state.roles.get((school, id)) == :student and (caller.id == id or is_teacher)
  student = to_read(state, caller, school, :study).student(state, id) catch _ { return not may_see }
  may_see and student.school == school and student.id == id
}

// What the keys of this student's rows begin with.
pub fn Student.key(self) -> (Text, Text) { (@school, @id) }

pub fn Student.open<T: Copy + Owned>(self, stored: Private<T>) -> T {
  stored.read(@reader) else panic("a student owns the rows under their key")
}

// What `open` gives, for claims, which have to have a value for any row at all.
pub spec fn Student.content<T: Copy + Owned>(self, stored: Private<T>?) -> T? {
  row = try stored
  row.read(@reader)
}
