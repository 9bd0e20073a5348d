// The rules about a student's portions.
part of state

// All that a student can do is to begin a portion that's new and unheard.
fn teacher_grades(before: State, after: State, tx: Tx) -> Bool {
  after.portions.all_changes(before.portions, ((school, student, _, _), _, now) => {
    if before.is_teacher_of(tx.user_id, school, student) { return true }
    row = now else return false
    portion = row.read(private_rows.read_as(student)) else return false
    student == tx.user_id and portion.stage == :new and portion.grade.latest is none
  })
}

fn student_replaces_no_portion(before: State, after: State, tx: Tx) -> Bool {
  after.portions.all_changes(before.portions, ((school, student, _, _), was, _) => {
    was is none or before.is_teacher_of(tx.user_id, school, student)
  })
}

// Or new verses could come in as review, and a failed portion could stop holding anything back.
fn heard_portions_stay(before: State, after: State) -> Bool {
  after.portions.all_changes(before.portions, ((school, student, _, _), was, now) => {
    earlier = opened(was) else return true
    later = opened(now) else return earlier.stage == :new
    later.passage == earlier.passage
      and (later.stage != :new or earlier.stage == :new or after.withdraws(before, school, student))
  })
}

// A portion that a teacher vouches for was never assigned, and is secure from the start.
fn secure_marks_are_earned(before: State, after: State) -> Bool {
  after.portions.all_changes(before.portions, ((school, student, _, _), was, now) => {
    portion = opened(now) else return true
    if portion.stage is not :secure(_) { return true }
    earlier = opened(was) else return portion.assigned_on is none
    earlier.stage is :secure(_) or before.meets_standard(school, student, earlier)
  })
}

fn State.meets_standard(self, school: Str, student: Str, portion: Portion) -> Bool {
  opened(@plans.get((school, student))) is some(plan) and portion.meets(plan.standard)
}

// A portion is new material when it's assigned, and again when it's first heard.
fn new_material_waits(before: State, after: State) -> Bool {
  after.portions.all_changes(before.portions, ((school, student, _, _), was, now) => {
    portion = opened(now) else return true
    match (opened(was)?.stage, portion.stage) {
      (none, :new | :recent) | (some(:new), :recent) => before.is_ready_for_new(school, student)
      else => true
    }
  })
}

// Whether each of a student's recent portions meets their standard.
fn State.is_ready_for_new(self, school: Str, student: Str) -> Bool {
  claim result
    == (opened(@plans.row((school, student))) is some(plan) and every key: PortionKey {
      if (key.0, key.1) == (school, student) and portion_at(@portions, key) is some(portion) {
        portion.stage != :recent or portion.meets(plan.standard)
      }
    })

  plan = opened(@plans.get((school, student))) else return false
  @portions.all().under((school, student)).values().all(row => {
    portion = opened(row) else return true
    portion.stage != :recent or portion.meets(plan.standard)
  })
}

fn no_portions_overlap(before: State, after: State) -> Bool {
  after.portions.all_changes(before.portions, (key, was, now) => {
    part = opened(now)?.passage else return true
    opened(was)?.passage == part or after.has_room_for(key, part)
  })
}

// Whether this portion is filed under its first verse, and shares no verse with those beside it.
fn State.has_room_for(self, key: PortionKey, part: Passage) -> Bool {
  (school, student, surah, first) = key
  previous =
    @portions.all().under((school, student, surah)).before(key).reversed().limit(1).values()
  next = @portions.all().under((school, student, surah)).after(key).limit(1).values()
  (part.surah, part.first) == (surah, first)
    and (previous + next).all(
      row => opened(row) is some(other) and not other.passage.overlaps(part)
    )
}

pub spec fn portion_at(portions: Portions, key: PortionKey) -> Portion? {
  opened(portions.row(key))
}

pub spec fn passage_at(portions: Portions, key: PortionKey) -> Passage? {
  portion_at(portions, key)?.passage
}

// Rule 2, for all of the saved rows. Each portion is filed under its first verse, and shares no
// verse with another of the same student's.
pub spec fn are_apart(portions: Portions) -> Bool {
  opaque

  every key: PortionKey {
    if passage_at(portions, key) is some(part) {
      part.surah == key.2 and part.first == key.3 and every first: Int {
        if first != key.3 and passage_at(portions, (key.0, key.1, key.2, first)) is some(other) {
          other.last < part.first or part.last < other.first
        }
      }
    }
  }
}

pub proof fn new_state_is_valid() { claim are_apart(State {}.portions) }
