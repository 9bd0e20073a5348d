// The rules about a school's people and its text.
part of state

const max_schools_per_member = 20
const max_people_per_school = 10_000
const too_many_roles: Literal = "The school is full, or you belong to too many."

fn head_gives_roles(before: State, after: State, tx: Tx) -> Bool {
  after.roles.all_changes(before.roles, ((school, member), was, now) => {
    if member != tx.user_id { return before.role(school, tx.user_id) == :head }
    was is none and (now == :applicant or not before.schools.has(school))
  })
}

fn roles_fit(before: State, after: State) -> Bool {
  after.roles.all_changes(before.roles, ((school, member), _, _) => {
    after.roles.count_under(school) <= max_people_per_school
      and after.roles.count_by(it => it.member, member) <= max_schools_per_member
  })
}

fn head_supplies_text(before: State, after: State, tx: Tx) -> Bool {
  after.texts.all_changes(before.texts, (school, _, now) => {
    now is not none and before.role(school, tx.user_id) == :head
  })
}

// A record needs a plan, and a plan stays, so this keeps each record's verses in the text.
fn text_keeps_verses(before: State, after: State) -> Bool {
  after.texts.all_changes(before.texts, (school, was, now) => {
    earlier = opened(was) else return true
    after.plans.count_under(school) == 0
      or (opened(now) is some(text) and text.mushaf.keeps_numbering_of(earlier.mushaf))
  })
}
