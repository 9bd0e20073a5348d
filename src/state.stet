// The stored data, and the rules that every change to it has to pass. `State.rules` lists
// them by table, and the parts have the test for each.
part rules/school, rules/records, rules/portions

import server/private_rows { Private }
import server/saved_state { Tx }
import server/store
import ./confusions { Confusion }
import ./indexed_text { IndexedText }
import ./joins { SurahJoins }
import ./ledger { Progress, Step }
import ./passage { Passage }
import ./plan { Plan }
import ./portion { Portion }
import ./recitation { Record, Withdrawal }
import ./school { Role, School }

pub data RoleIndexes { member: store.Index<Text> }

pub RoleIndexes is store.Indexes<(Text, Text), Role> {
  fn add_keys(edit self, key: (Text, Text), _role: Role) { @member.add(key.1) }
}

pub type PortionKey = (Text, Text, Int, Int)  // school, student, surah and first verse
pub type Portions = store.Table<PortionKey, Private<Portion>>

// Every key begins with a school's id. Only access.stet can look inside a Private row.
pub type State {
  pub schools: store.Table<Text, Private<School>> = store.Table(),
  pub texts: store.Table<Text, Private<Frozen<IndexedText>>> = store.Table(),

  // By school and member.
  pub roles: store.Table<(Text, Text), Role, store.InMemory, RoleIndexes> = store.Table(),
  pub plans: store.Table<(Text, Text), Private<Plan>> = store.Table(),

  pub portions: Portions = store.Table(),

  // By school, student and surah.
  pub joins: store.Table<(Text, Text, Int), Private<SurahJoins>> = store.Table(),

  // By school, student and `confusions.id_of`.
  pub confusions: store.Table<(Text, Text, Text), Private<Confusion>> = store.Table(),

  // By school, student and id. It only grows, so it isn't kept in memory.
  pub history: store.Table<(Text, Text, Text), Private<Record>, store.OnDisk> = store.Table(),

  // By the key of the history's entry, which stays as it was entered.
  pub withdrawals: store.Table<(Text, Text, Text), Private<Withdrawal>, store.OnDisk> =
    store.Table(),

  // Each student's Ledger: what it opens with, and its steps by their positions.
  pub openings: store.Table<(Text, Text), Private<Progress>, store.OnDisk> = store.Table(),
  pub steps: store.Table<(Text, Text, Text), Private<Step>, store.OnDisk> = store.Table(),
}

pub State is store.Tables

pub const database = saved_state.Database<State>.new()

pub fn State.role(self, school: Str, member: Str) -> Role? { @roles.get((school, member)) }

// The rules look inside every row, whoever owns it.
fn opened<T: Copy + Owned>(stored: Private<T>?) -> T? {
  row = try stored
  row.read(private_rows.read_as(row.owner))
}

// Whether this change withdraws one of a student's recitations. main.stet says which routes can.
fn State.withdraws(self, before: State, school: Str, student: Str) -> Bool {
  @withdrawals.count_under((school, student)) > before.withdrawals.count_under((school, student))
}

pub State is saved_state.Stored {
  keeps_members = true

  fn rules(before: State, after: State, edit tx: Tx) {
    // A new table won't compile until it's listed here.
    State {
      schools,
      texts: _,
      roles: _,
      plans,
      portions: _,
      joins,
      confusions,
      history: _,
      withdrawals: _,
      openings,
      steps,
    } = after

    // Each rule is checked on every write. A `proved require` also proves it for every route.
    tx.guard_rule("a school never changes", schools.all_old_rows(before.schools, _ => false))

    // Roles
    roles_are_given = head_gives_roles(before, after, tx)
    kept_roles = tx.keeps_rule("only a head gives roles, apart from a founder's", roles_are_given)
    proved require kept_roles
    tx.guard_rule("memberships are limited", roles_fit(before, after), message: too_many_roles)

    // Texts
    is_approved = head_supplies_text(before, after, tx)
    kept_approved = tx.keeps_rule("only a head supplies the text", is_approved)
    proved require kept_approved
    is_alike = text_keeps_verses(before, after)
    kept_numbering = tx.keeps_rule("once there's a plan, the text keeps its verses", is_alike)
    proved require kept_numbering

    // Plans, and the records that depend on one
    plans_stay = courses_are_in_text(before, after)
    kept_courses = tx.keeps_rule("a plan stays, and its surahs are in the text", plans_stay)
    proved require kept_courses
    teacher_plans = before.is_by_teacher(tx, before.plans, plans, key => (key.0, key.1))
    kept_plans = tx.keeps_rule("only a teacher sets a plan", teacher_plans)
    proved require kept_plans
    tx.guard_rule("records name only verses of the text", after.names_real_verses(before))

    // The history, its withdrawals and the ledger
    only_grows = teacher_adds_to_history(before, after, tx)
    kept_history =
      tx.keeps_rule("only a teacher adds to a history, and nobody rewrites it", only_grows)
    proved require kept_history
    tx.guard_rule("a history is limited", history_fits(before, after), message: history_is_full)
    is_signed = teacher_withdraws(before, after, tx)
    kept_withdrawals =
      tx.keeps_rule("only a teacher withdraws, in their own name and for good", is_signed)
    proved require kept_withdrawals
    teacher_counts = before.is_by_teacher(tx, before.openings, openings, key => (key.0, key.1))
      and before.is_by_teacher(tx, before.steps, steps, key => (key.0, key.1))
    kept_ledgers = tx.keeps_rule("only a teacher changes a ledger", teacher_counts)
    proved require kept_ledgers

    // Portions
    teacher_judges = teacher_grades(before, after, tx)
    kept_judging = tx.keeps_rule("only a teacher grades a portion or secures it", teacher_judges)
    proved require kept_judging
    none_replaced = student_replaces_no_portion(before, after, tx)
    tx.guard_rule("a new portion doesn't replace another", none_replaced)
    portions_stay = heard_portions_stay(before, after)
    tx.guard_rule("a portion keeps its verses, and once it's heard it stays", portions_stay)
    tx.guard_rule("no verse is in two of a student's portions", no_portions_overlap(before, after))
    is_earned = secure_marks_are_earned(before, after)
    tx.guard_rule("a portion is secured only while it meets the standard", is_earned)
    new_waits = new_material_waits(before, after)
    tx.guard_rule("new material waits for the recent portions", new_waits)

    // A proof of these needs `are_apart`, which is true of an empty store and after each change.
    if not tx.skips_proof {
      proved require if are_apart(before.portions) { are_apart(after.portions) }
      proved require if are_apart(before.portions) { is_earned }
      proved require if are_apart(before.portions) { new_waits }
      proved require if are_apart(before.portions) { none_replaced }
      proved require if are_apart(before.portions) { portions_stay }
    }

    // Joins
    teacher_joins = before.is_by_teacher(tx, before.joins, joins, key => (key.0, key.1))
    kept_joins = tx.keeps_rule("only a teacher changes a student's joins", teacher_joins)
    proved require kept_joins
    tx.guard_rule("a join's practice is only worked off a day at a time", joins_stay(before, after))

    // Confusions
    teacher_pairs = before.is_by_teacher(tx, before.confusions, confusions, key => (key.0, key.1))
    kept_pairs = tx.keeps_rule("only a teacher changes a student's confusions", teacher_pairs)
    proved require kept_pairs
    tx.guard_rule("confusions are limited", confusions_fit(before, after), message: too_many_pairs)
  }
}

fn State.is_teacher_of(self, member: Str, school: Str, student: Str) -> Bool {
  @role(school, member) is some(:teacher | :head) and @role(school, student) == :student
}

// Whether the caller teaches the student of each row that differs between two copies of a table.
// `whose` gives a key's school and student.
fn State.is_by_teacher<K: store.SavedKey, V: Copy + Owned + Equal, In: store.Place<V>>(
  self,
  tx: Tx,
  was: store.Table<K, V, In>,
  now: store.Table<K, V, In>,
  whose: fn(K) -> (Str, Str),
) -> Bool {
  now.all_changes(was, (key, _, _) => {
    (school, student) = whose(key)
    @is_teacher_of(tx.user_id, school, student)
  })
}
