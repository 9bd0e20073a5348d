// The stored data, and the rules that every change to it has to pass.
import server/private_rows { Private }
import server/saved_state { Tx }
import server/store
import ./confusions { Confusion }
import ./indexed_text { IndexedText }
import ./joins { SurahJoins }
import ./ledger { Progress, Step }
import ./passage { Passage }
import ./plan { Plan }
import ./portion { Portion }
import ./recitation { Record, Withdrawal }
import ./school { Role, School }

const max_schools_per_member = 20
const max_people_per_school = 10_000
const max_recitations_per_student = 200_000
const max_confusions_per_student = 10_000

pub data RoleIndexes { member: store.Index<Text> }

pub RoleIndexes is store.Indexes<(Text, Text), Role> {
  fn add_keys(edit self, key: (Text, Text), _role: Role) { @member.add(key.1) }
}

pub type PortionKey = (Text, Text, Int, Int)  // school, student, surah and first verse
pub type Portions = store.Table<PortionKey, Private<Portion>>

// Every key begins with a school's id. Only access.stet can look inside a Private row.
pub type State {
  pub schools: store.Table<Text, Private<School>> = store.Table(),
  pub texts: store.Table<Text, Private<Frozen<IndexedText>>> = store.Table(),

  // By school and member.
  pub roles: store.Table<(Text, Text), Role, store.InMemory, RoleIndexes> = store.Table(),
  pub plans: store.Table<(Text, Text), Private<Plan>> = store.Table(),

  pub portions: Portions = store.Table(),

  // By school, student and surah.
  pub joins: store.Table<(Text, Text, Int), Private<SurahJoins>> = store.Table(),

  // By school, student and `confusions.id_of`.
  pub confusions: store.Table<(Text, Text, Text), Private<Confusion>> = store.Table(),

  // By school, student and id. It only grows, so it isn't kept in memory.
  pub history: store.Table<(Text, Text, Text), Private<Record>, store.OnDisk> = store.Table(),

  // By the key of the history's entry, which stays as it was entered.
  pub withdrawals: store.Table<(Text, Text, Text), Private<Withdrawal>, store.OnDisk> =
    store.Table(),

  // Each student's Ledger: what it opens with, and its steps by their positions.
  pub openings: store.Table<(Text, Text), Private<Progress>, store.OnDisk> = store.Table(),
  pub steps: store.Table<(Text, Text, Text), Private<Step>, store.OnDisk> = store.Table(),
}

pub State is store.Tables

pub const database = saved_state.Database<State>.new()

pub fn State.role(self, school: Str, member: Str) -> Role? { @roles.get((school, member)) }

fn State.is_teacher_of(self, member: Str, school: Str, student: Str) -> Bool {
  @role(school, member) is some(:teacher | :head) and @role(school, student) == :student
}

// The rules look inside every row, whoever owns it.
fn opened<T: Copy + Owned>(stored: Private<T>?) -> T? {
  row = try stored
  row.read(private_rows.read_as(row.owner))
}

fn State.meets_standard(self, school: Str, student: Str, portion: Portion) -> Bool {
  opened(@plans.get((school, student))) is some(plan) and portion.meets(plan.standard)
}

// Whether each of a student's recent portions meets their standard.
fn State.is_ready_for_new(self, school: Str, student: Str) -> Bool {
  claim result
    == (opened(@plans.row((school, student))) is some(plan) and every key: PortionKey {
      if (key.0, key.1) == (school, student) and portion_at(@portions, key) is some(portion) {
        portion.stage != :recent or portion.meets(plan.standard)
      }
    })

  plan = opened(@plans.get((school, student))) else return false
  @portions.all().under((school, student)).values().all(row => {
    portion = opened(row) else return true
    portion.stage != :recent or portion.meets(plan.standard)
  })
}

// Whether this change withdraws one of a student's recitations. main.stet says which routes can.
fn State.withdraws(self, before: State, school: Str, student: Str) -> Bool {
  @withdrawals.count_under((school, student)) > before.withdrawals.count_under((school, student))
}

// Whether a student's records may name these verses. It takes a plan, since that's what keeps the
// text from being renumbered.
fn State.may_name(self, school: Str, student: Str, named: [Passage]) -> Bool {
  text = opened(@texts.get(school)) else return false
  @plans.has((school, student)) and named.all(part => text.mushaf.has(part))
}

// Whether this change's rows name only verses that are in the text.
fn State.names_real_verses(self, before: State) -> Bool {
  in_portions = @portions.all_changes(before.portions, ((school, student, _, _), _, now) => {
    portion = opened(now) else return true
    @may_name(school, student, [portion.passage])
  })

  in_joins = @joins.all_changes(before.joins, ((school, student, _), _, now) => {
    heard = opened(now) else return true
    @may_name(school, student, heard.by_verse.map((_, join) => join.verses))
  })

  in_pairs = @confusions.all_changes(before.confusions, ((school, student, _), _, now) => {
    pair = opened(now) else return true
    @may_name(school, student, pair.sides.map(side => side.verse.alone()))
  })

  in_history = @history.all_changes(before.history, ((school, student, _), _, now) => {
    record = opened(now) else return true
    competing =
      record.slips.flat_map(slip => slip.competitors.map(each => each.place.whole_verse().alone()))
    named = record.slips.filter_map(slip => slip.into.map(verse => verse.alone()))
    @may_name(school, student, competing + named + [record.passage])
  })

  in_portions and in_joins and in_pairs and in_history
}

// Whether this portion is filed under its first verse, and shares no verse with those beside it.
fn State.has_room_for(self, key: PortionKey, part: Passage) -> Bool {
  (school, student, surah, first) = key
  previous =
    @portions.all().under((school, student, surah)).before(key).reversed().limit(1).values()
  next = @portions.all().under((school, student, surah)).after(key).limit(1).values()
  (part.surah, part.first) == (surah, first)
    and (previous + next).all(
      row => opened(row) is some(other) and not other.passage.overlaps(part)
    )
}

pub spec fn portion_at(portions: Portions, key: PortionKey) -> Portion? {
  opened(portions.row(key))
}

pub spec fn passage_at(portions: Portions, key: PortionKey) -> Passage? {
  portion_at(portions, key)?.passage
}

// Rule 2, for all of the saved rows. Each portion is filed under its first verse, and shares no
// verse with another of the same student's.
pub spec fn are_apart(portions: Portions) -> Bool {
  opaque

  every key: PortionKey {
    if passage_at(portions, key) is some(part) {
      part.surah == key.2 and part.first == key.3 and every first: Int {
        if first != key.3 and passage_at(portions, (key.0, key.1, key.2, first)) is some(other) {
          other.last < part.first or part.last < other.first
        }
      }
    }
  }
}

pub proof fn new_state_is_valid() { claim are_apart(State {}.portions) }

pub State is saved_state.Stored {
  keeps_members = true

  fn rules(before: State, after: State, edit tx: Tx) {
    // A new table won't compile until it's listed here.
    State {
      schools,
      texts,
      roles,
      plans,
      portions,
      joins,
      confusions,
      history,
      withdrawals,
      openings,
      steps,
    } = after

    tx.guard_rule("a school never changes", schools.all_old_rows(before.schools, _ => false))

    roles_are_given = roles.all_changes(before.roles, ((school, member), was, now) => {
      if member != tx.user_id { return before.role(school, tx.user_id) == :head }
      was is none and (now == :applicant or not before.schools.has(school))
    })

    kept_roles = tx.keeps_rule("only a head gives roles, apart from a founder's", roles_are_given)
    proved require kept_roles

    has_room = roles.all_changes(before.roles, ((school, member), _, _) => {
      roles.count_under(school) <= max_people_per_school
        and roles.count_by(it => it.member, member) <= max_schools_per_member
    })

    tx.guard_rule(
      "memberships are limited",
      has_room,
      message: "The school is full, or you belong to too many.",
    )

    is_approved = texts.all_changes(before.texts, (school, _, now) => {
      now is not none and before.role(school, tx.user_id) == :head
    })

    kept_approved = tx.keeps_rule("only a head supplies the text", is_approved)
    proved require kept_approved

    // These three keep every verse that a record names in the text.
    is_numbered_alike = texts.all_changes(before.texts, (school, was, now) => {
      earlier = opened(was) else return true
      plans.count_under(school) == 0
        or (opened(now) is some(text) and text.mushaf.keeps_numbering_of(earlier.mushaf))
    })

    kept_numbering =
      tx.keeps_rule("once there's a plan, the text keeps its verses", is_numbered_alike)
    proved require kept_numbering

    plans_stay = plans.all_changes(before.plans, ((school, _), _, now) => {
      opened(now) is some(plan)
        and opened(texts.get(school)) is some(text)
        and plan.surahs.all(number => text.mushaf.surah(number) is not none)
    })

    kept_courses = tx.keeps_rule("a plan stays, and its surahs are in the text", plans_stay)
    proved require kept_courses

    tx.guard_rule("records name only verses of the text", after.names_real_verses(before))

    teacher_plans = plans.all_changes(before.plans, ((school, student), _, _) => {
      before.is_teacher_of(tx.user_id, school, student)
    })

    kept_plans = tx.keeps_rule("only a teacher sets a plan", teacher_plans)
    proved require kept_plans

    teacher_adds = history.all_changes(before.history, ((school, student, _), was, _) => {
      was is none and before.is_teacher_of(tx.user_id, school, student)
    })

    kept_history =
      tx.keeps_rule("only a teacher adds to a history, and nobody rewrites it", teacher_adds)
    proved require kept_history

    history_fits = history.all_changes(before.history, ((school, student, _), _, _) => {
      history.count_under((school, student)) <= max_recitations_per_student
    })

    tx.guard_rule("a history is limited", history_fits, message: "This student's history is full.")

    teacher_withdraws = withdrawals.all_changes(before.withdrawals, (key, was, now) => {
      was is none
        and before.is_teacher_of(tx.user_id, key.0, key.1)
        and opened(now)?.teacher == tx.user_id
    })

    kept_withdrawals =
      tx.keeps_rule("only a teacher withdraws, in their own name and for good", teacher_withdraws)
    proved require kept_withdrawals

    teacher_opens = openings.all_changes(before.openings, ((school, student), _, _) => {
      before.is_teacher_of(tx.user_id, school, student)
    })

    teacher_steps = steps.all_changes(before.steps, ((school, student, _), _, _) => {
      before.is_teacher_of(tx.user_id, school, student)
    })

    kept_ledgers = tx.keeps_rule("only a teacher changes a ledger", teacher_opens and teacher_steps)
    proved require kept_ledgers

    // All that a student can do is to begin a portion that's new and unheard.
    teacher_judges = portions.all_changes(before.portions, ((school, student, _, _), _, now) => {
      if before.is_teacher_of(tx.user_id, school, student) { return true }
      row = now else return false
      portion = row.read(private_rows.read_as(student)) else return false
      student == tx.user_id and portion.stage == :new and portion.latest is none
    })

    kept_judging = tx.keeps_rule("only a teacher grades a portion or secures it", teacher_judges)
    proved require kept_judging

    none_replaced = portions.all_changes(before.portions, ((school, student, _, _), was, _) => {
      was is none or before.is_teacher_of(tx.user_id, school, student)
    })

    tx.guard_rule("a new portion doesn't replace another", none_replaced)

    // Or new verses could come in as review, and a failed portion could stop holding anything back.
    portions_stay = portions.all_changes(before.portions, ((school, student, _, _), was, now) => {
      earlier = opened(was) else return true
      later = opened(now) else return earlier.stage == :new
      later.passage == earlier.passage
        and (later.stage != :new
          or earlier.stage == :new
          or after.withdraws(before, school, student))
    })

    tx.guard_rule("a portion keeps its verses, and once it's heard it stays", portions_stay)

    none_overlap = portions.all_changes(before.portions, (key, was, now) => {
      part = opened(now)?.passage else return true
      opened(was)?.passage == part or after.has_room_for(key, part)
    })

    tx.guard_rule("no verse is in two of a student's portions", none_overlap)

    // One that a teacher vouches for was never assigned, and is secure from the start.
    is_earned = portions.all_changes(before.portions, ((school, student, _, _), was, now) => {
      portion = opened(now) else return true
      if portion.stage is not :secure(_) { return true }
      earlier = opened(was) else return portion.assigned_on is none
      earlier.stage is :secure(_) or before.meets_standard(school, student, earlier)
    })

    tx.guard_rule("a portion is secured only while it meets the standard", is_earned)

    // A portion is new material when it's assigned, and again when it's first heard.
    new_waits = portions.all_changes(before.portions, ((school, student, _, _), was, now) => {
      portion = opened(now) else return true
      match (opened(was)?.stage, portion.stage) {
        (none, :new | :recent) | (some(:new), :recent) => before.is_ready_for_new(school, student)
        else => true
      }
    })

    tx.guard_rule("new material waits for the recent portions", new_waits)

    // These need each portion to be filed under its first verse, which the first one keeps true.
    if not tx.skips_proof {
      proved require if are_apart(before.portions) { are_apart(after.portions) }
      proved require if are_apart(before.portions) { is_earned }
      proved require if are_apart(before.portions) { new_waits }
      proved require if are_apart(before.portions) { none_replaced }
      proved require if are_apart(before.portions) { portions_stay }
    }

    teacher_joins = joins.all_changes(before.joins, ((school, student, _), _, _) => {
      before.is_teacher_of(tx.user_id, school, student)
    })

    kept_joins = tx.keeps_rule("only a teacher changes a student's joins", teacher_joins)
    proved require kept_joins

    joins_stay = joins.all_changes(before.joins, ((school, student, _), was, now) => {
      earlier = opened(was) else return true
      later = opened(now) else return false
      is_worked_off = earlier.by_verse.all((first, join) => {
        later.by_verse.get(first) is some(kept)
          and kept.clean_days_left() >= join.clean_days_left() - 1
      })

      is_worked_off or after.withdraws(before, school, student)
    })

    tx.guard_rule("a join's practice is only worked off a day at a time", joins_stay)

    teacher_pairs = confusions.all_changes(before.confusions, ((school, student, _), _, _) => {
      before.is_teacher_of(tx.user_id, school, student)
    })

    kept_pairs = tx.keeps_rule("only a teacher changes a student's confusions", teacher_pairs)
    proved require kept_pairs

    confusions_fit = confusions.all_changes(before.confusions, ((school, student, _), _, _) => {
      confusions.count_under((school, student)) <= max_confusions_per_student
    })

    tx.guard_rule(
      "confusions are limited",
      confusions_fit,
      message: "Dismiss some of this student's confusions first.",
    )
  }
}
