// The rules about a student's records, apart from their portions.
part of state

const max_recitations_per_student = 200_000
const history_is_full: Literal = "This student's history is full."
const max_confusions_per_student = 10_000
const too_many_pairs: Literal = "Dismiss some of this student's confusions first."

fn courses_are_in_text(before: State, after: State) -> Bool {
  after.plans.all_changes(before.plans, ((school, _), _, now) => {
    opened(now) is some(plan)
      and opened(after.texts.get(school)) is some(text)
      and plan.surahs.all(number => text.mushaf.surah(number) is not none)
  })
}

// Whether this change's rows name only verses that are in the text.
fn State.names_real_verses(self, before: State) -> Bool {
  in_portions = @portions.all_changes(before.portions, ((school, student, _, _), _, now) => {
    portion = opened(now) else return true
    @may_name(school, student, [portion.passage])
  })

  in_joins = @joins.all_changes(before.joins, ((school, student, _), _, now) => {
    heard = opened(now) else return true
    @may_name(school, student, heard.by_verse.map((_, join) => join.verses))
  })

  in_pairs = @confusions.all_changes(before.confusions, ((school, student, _), _, now) => {
    pair = opened(now) else return true
    @may_name(school, student, pair.sides.map(side => side.verse.alone()))
  })

  in_history = @history.all_changes(before.history, ((school, student, _), _, now) => {
    record = opened(now) else return true
    competing =
      record.slips.flat_map(slip => slip.competitors.map(each => each.place.whole_verse().alone()))
    named = record.slips.filter_map(slip => slip.into.map(verse => verse.alone()))
    @may_name(school, student, competing + named + [record.passage])
  })

  in_portions and in_joins and in_pairs and in_history
}

// Whether a student's records may name these verses. It takes a plan, since that's what keeps the
// text from being renumbered.
fn State.may_name(self, school: Str, student: Str, named: [Passage]) -> Bool {
  text = opened(@texts.get(school)) else return false
  @plans.has((school, student)) and named.all(part => text.mushaf.has(part))
}

fn teacher_adds_to_history(before: State, after: State, tx: Tx) -> Bool {
  after.history.all_changes(before.history, ((school, student, _), was, _) => {
    was is none and before.is_teacher_of(tx.user_id, school, student)
  })
}

fn history_fits(before: State, after: State) -> Bool {
  after.history.all_changes(before.history, ((school, student, _), _, _) => {
    after.history.count_under((school, student)) <= max_recitations_per_student
  })
}

fn teacher_withdraws(before: State, after: State, tx: Tx) -> Bool {
  after.withdrawals.all_changes(before.withdrawals, (key, was, now) => {
    was is none
      and before.is_teacher_of(tx.user_id, key.0, key.1)
      and opened(now)?.teacher == tx.user_id
  })
}

fn joins_stay(before: State, after: State) -> Bool {
  after.joins.all_changes(before.joins, ((school, student, _), was, now) => {
    earlier = opened(was) else return true
    later = opened(now) else return false
    is_worked_off = earlier.by_verse.all((first, join) => {
      later.by_verse.get(first) is some(kept)
        and kept.clean_days_left() >= join.clean_days_left() - 1
    })

    is_worked_off or after.withdraws(before, school, student)
  })
}

fn confusions_fit(before: State, after: State) -> Bool {
  after.confusions.all_changes(before.confusions, ((school, student, _), _, _) => {
    after.confusions.count_under((school, student)) <= max_confusions_per_student
  })
}
