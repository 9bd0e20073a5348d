// A plain model of one student's progress, written from NOTES.md and README.md. It takes only data
// types from the real code, so that a mistake there isn't repeated here.
import ./passage { Passage }
import ./plan { Plan, Standard }
import ./recitation { Recitation, Slip }
import ./samples { sample_text, verses }

pub type VerseId = (Int, Int)  // surah and number

pub fn verses_in(passages: [Passage]) -> Set<VerseId> {
  var all = Set<VerseId>()
  for part in passages {
    for number in part.first..=part.last { all.add((part.surah, number)) }
  }

  all
}

const text = sample_text()

pub fn verses_of(surah: Int) -> List<Text> {
  found = text.surahs.first_where(each => each.number == surah) else panic("no such surah")
  found.verses.map(verse => Text(verse))
}

pub fn words_in(surah: Int, verse: Int) -> Int { verses_of(surah)[verse - 1].words().count() }

// How many of a surah's words come before this one. A reciter goes by that, and not by verses.
fn words_before(surah: Int, verse: Int, word: Int) -> Int {
  verses_of(surah)[..verse - 1].sum(earlier => earlier.words().count()) + word - 1
}

// The verse of the word that was due at a slip: the last of those recited to have begun by then.
pub fn verse_meant(recited: Passage, slip: Slip) -> VerseId {
  stop = words_before(recited.surah, slip.verse, slip.word)
  var number = Int(recited.last)
  while words_before(recited.surah, number, 1) > stop { number -= 1 }
  (recited.surah, number)
}

// Whether a slip names the verse that was meant, which is refused.
pub fn names_own_verse(recited: Recitation) -> Bool {
  recited.slips.any(slip => {
    slip.into is some(named) and (named.surah, named.verse) == verse_meant(recited.passage, slip)
  })
}

pub type Standing = new | recent | secure

pub data PlainPortion {
  passage: Passage,
  standing: Standing,
  assigned_on: Int? = none,
  heard_on: Int? = none,
  secured_on: Int = 0,
  secured_by: Int? = none,  // which of the events it was

  // The slips and hesitations in its latest whole hearing, if any, and then in each part since.
  marks: List<(Int, Int)> = [],
  was_heard_whole: Bool = false,
  has_failed_in_part: Bool = false,
}

// A join that has been stumbled at, or one verse of a pair.
pub data Practice { stumbles: Int = 0, stumbled_on: Int = 0, clean_days: Set<Int> = Set() }

pub fn Practice.days_left(self) -> Int { max(3 - @clean_days.count(day => day > @stumbled_on), 0) }

fn Practice.start_over(edit self, today: Int) {
  self = Practice { stumbles: @stumbles + 1, stumbled_on: today }
}

// `confused` has the verse that was meant, beside each slip's named verse or likeliest competitor.
pub data Entry { id: Text, recitation: Recitation, confused: List<(VerseId, VerseId)> }

// `entry` is none once it's withdrawn.
pub data Lesson { entry: Entry?, day: Int, standard: Standard, learned: Set<VerseId> }
pub type Event = lesson(Lesson) | dismissal(VerseId, VerseId) | securing(Standard)

pub data Model {
  plan: Plan,
  today: Int = 0,
  portions: List<PlainPortion> = [],
  joins: Map<Passage, Practice> = Map(),

  // By a verse, and the one that it was confused with. So each pair is here both ways round.
  sides: Map<(VerseId, VerseId), Practice> = Map(),

  // All that has happened, and the id of each recitation that was ever entered.
  events: List<Event> = [],
  ids: List<Text> = [],
}

fn Model.allows(self, marks: (Int, Int)) -> Bool {
  marks.0 <= @plan.standard.max_slips and marks.1 <= @plan.standard.max_hesitations
}

pub fn Model.has_failed(self, portion: PlainPortion) -> Bool {
  portion.has_failed_in_part or portion.marks.any(marks => not @allows(marks))
}

pub fn Model.passes(self, portion: PlainPortion) -> Bool {
  portion.was_heard_whole and not @has_failed(portion)
}

pub fn Model.passages(self, wanted: [Standing]) -> List<Passage> {
  @portions.filter(portion => wanted.has(portion.standing)).map(portion => portion.passage)
}

pub fn Model.waiting_for(self) -> List<Passage> {
  @portions.filter(each => each.standing == :recent and not @passes(each)).map(each => each.passage)
}

// Whether each of a portion's verses was recited on a day, or it failed in some of them.
fn Model.had_turn(self, part: Passage, day: Int) -> Bool {
  var recited = List<Passage>()
  for event in @events {
    :lesson(lesson) = event else continue
    Recitation { passage, slips, hesitations } = lesson.entry?.recitation else continue
    if lesson.day != day or passage.surah != part.surah { continue }
    recited.push(passage)
    if slips.count(slip => part.first <= slip.verse <= part.last) > lesson.standard.max_slips
        or hesitations.count(mark => part.first <= mark.verse <= part.last)
          > lesson.standard.max_hesitations {
      return true
    }
  }

  verses_in(recited).has_all(verses_in([part]))
}

// In half days, since a portion is vouched for before it's heard.
fn Model.time_unheard(self, portion: PlainPortion) -> Int {
  for day in reverse 0..@today {
    if @had_turn(portion.passage, day) { return 2 * (@today - day) - 1 }
  }

  2 * (@today - portion.secured_on)
}

// The older review, without the portions that are added for being below the standard.
pub fn Model.older_turn(self) -> Set<VerseId> {
  secure = @portions
    .filter(each => each.standing == :secure)
    .sorted_by(each => (each.passage.surah, each.passage.first))
  waits = secure.map(each => @time_unheard(each))
  start = waits.find(waits.max() else return Set()) else panic("one is the longest")
  var turn = verses_in([secure[start].passage]), taken: List<Int> = [start]
  loop {
    neighbors = [taken[taken.size - 1] + 1, taken[0] - 1].filter(at => 0 <= at < secure.size)
    next = neighbors.first_where(at => neighbors.all(other => waits[other] <= waits[at])) else break
    grown = turn.union(verses_in([secure[next].passage]))
    if grown.keys().sum(verse => words_in(verse.0, verse.1)) > @plan.older_words { break }
    (turn, taken) = (grown, (taken + [next]).sorted())
  }

  turn
}

// Groups the unassigned verses of a passage into portions.
fn Model.cut(self, within: Passage) -> List<Passage> {
  taken = verses_in(@passages(Standing.all))
  var parts = List<Passage>(), word_count = 0
  for number in within.first..=within.last {
    if taken.has((within.surah, number)) { continue }
    size = words_in(within.surah, number)
    if parts.last() is some(open)
        and open.last == number - 1
        and word_count + size <= @plan.new_words {
      parts[parts.size - 1] = verses(within.surah, open.first, number)
      word_count += size
    } else {
      parts.push(verses(within.surah, number, number))
      word_count = size
    }
  }

  parts
}

pub fn Model.begin_session(edit self) {
  has_had_one = @portions.any(each => each.standing == :new or each.assigned_on == @today)
  if has_had_one or not @waiting_for().is_empty() { return }
  course = @plan.surahs.flat_map(surah => @cut(verses(surah, 1, verses_of(surah).size)))
  if course.first() is some(passage) {
    @portions.push(PlainPortion { passage, standing: :new, assigned_on: @today })
  }
}

pub fn Model.set_plan(edit self, plan: Plan) {
  if plan.surahs != @plan.surahs or plan.new_words != @plan.new_words {
    @portions.retain(portion => portion.standing != :new)
  }

  @plan = plan
}

pub fn Model.vouch_for(edit self, known: Passage) {
  for passage in @cut(known) {
    @portions.push(PlainPortion { passage, standing: :secure, secured_on: @today })
  }
}

// Returns whether the portion is now secure.
pub fn Model.secure(edit self, at: Int) -> Bool {
  if @passes(@portions[at]) and @portions[at].standing != :secure {
    @portions[at].standing = :secure
    @portions[at].secured_on = @today
    @portions[at].secured_by = @events.size
    @events.push(:securing(@plan.standard))
  }

  @portions[at].standing == :secure
}

pub fn Model.unsecure(edit self, at: Int) {
  if @portions[at].standing == :secure { @portions[at].standing = :recent }
}

// The error that a recitation of this passage gets, if any.
pub fn Model.refusal(self, passage: Passage) -> Text? {
  recited = verses_in([passage])
  if not verses_in(@passages(Standing.all)).has_all(recited) { return "not_assigned" }
  has_new = verses_in(@passages([:new])).has_any(recited)
  if has_new and not @waiting_for().is_empty() { "new_material_waits" } else { none }
}

pub fn Model.learned(self) -> Set<VerseId> { verses_in(@passages([:recent, :secure])) }

pub fn Model.hear(edit self, entry: Entry) {
  @grade(entry.recitation)
  @practice(entry, @learned())
  @ids.push(entry.id)
  @events.push(:lesson(Lesson {
    entry,
    day: @today,
    standard: @plan.standard,
    learned: @learned(),
  }))
}

fn Model.practice(edit self, entry: Entry, learned: Set<VerseId>) {
  Entry { recitation, confused, .. } = entry
  Passage { surah, first, last } = recitation.passage
  marks = recitation.slips.map(slip => (Int(slip.verse), slip.word))
    + recitation.hesitations.map(mark => (Int(mark.verse), mark.word))
  stops = marks.map(((verse, word)) => words_before(surah, verse, word))

  for entered in first + 1..=last {
    join = verses(surah, entered - 1, entered)
    if edit @joins.get(join) is some(practice) { practice.clean_days.add(@today) }
    for _ in 0..stops.count(stop => stop == words_before(surah, entered, 1)) {
      @joins.get_or_insert(join, Practice {}).start_over(@today)
    }
  }

  for key in @sides.keys() {
    asked = to_recite(key.0, learned) else continue
    is_recited = verses_in([recitation.passage]).has_all(verses_in([asked]))
    if not is_recited or stops.has(words_before(surah, asked.last, 1)) { continue }
    if marks.all(mark => mark.0 != asked.last) { @sides[key].clean_days.add(@today) }
  }

  for (meant, spoken) in confused {
    @sides.get_or_insert((meant, spoken), Practice {}).start_over(@today)
    @sides.get_or_insert((spoken, meant), Practice {}).start_over(@today)
  }
}

// A paired verse is recited from the verse before, as far as the student has learned them.
pub fn to_recite(verse: VerseId, learned: Set<VerseId>) -> Passage? {
  (surah, number) = verse
  if not learned.has(verse) { return none }
  verses(surah, if learned.has((surah, number - 1)) { number - 1 } else { number }, number)
}

pub fn Model.dismiss(edit self, one: VerseId, other: VerseId) {
  @sides.retain((key, _) => key != (one, other) and key != (other, one))
  @events.push(:dismissal(one, other))
}

fn Model.grade(edit self, recitation: Recitation) {
  (surah, recited) = (recitation.passage.surah, verses_in([recitation.passage]))
  for at in 0..@portions.size {
    own = verses_in([@portions[at].passage])
    if not recited.has_any(own) { continue }
    marks = (
      recitation.slips.count(slip => own.has((surah, slip.verse))),
      recitation.hesitations.count(mark => own.has((surah, mark.verse))),
    )

    is_allowed = @allows(marks)
    edit portion = @portions[at]
    if portion.standing == :new { portion.standing = :recent }
    portion.heard_on = @today
    if recited.has_all(own) {
      portion.marks = [marks]
      portion.was_heard_whole = true
      portion.has_failed_in_part = false
    } else if not is_allowed {
      portion.has_failed_in_part = true
    } else {
      portion.marks.push(marks)
    }
  }
}

fn Model.find_lesson(self, id: Str) -> (Int, Lesson)? {
  for at, event in @events {
    if event is :lesson(lesson) and lesson.entry is some(entry) and entry.id == id {
      return (at, lesson)
    }
  }

  none
}

// The error that withdrawing or correcting this recitation gets, if any.
pub fn Model.refusal_to_change(self, id: Str) -> Text? {
  (_, lesson) = @find_lesson(id) else return "already_withdrawn"
  if lesson.day < @today - 6 { "too_old" } else { none }
}

pub fn Model.passage_of(self, id: Str) -> Passage? {
  (_, lesson) = try @find_lesson(id)
  (try lesson.entry).recitation.passage
}

// Withdraws a recitation, and lives through everything again from the first day.
pub fn Model.withdraw(edit self, id: Str, take correction: Entry?) {
  (at, lesson) = @find_lesson(id) else panic("it still counts")
  touched = verses_in([@passage_of(id) else panic("it still counts")])
  if correction is some(entry) { @ids.push(entry.id) }
  @events[at] = :lesson(Lesson { ..lesson, entry: correction })

  var again = Model { plan: @plan }
  for PlainPortion { passage, standing, assigned_on, secured_on, secured_by, .. } in @portions {
    again.portions.push(PlainPortion { passage, standing, assigned_on, secured_on, secured_by })
  }

  for i, event in @events { again.relive(i, event) }
  for edit portion in again.portions {
    day = portion.assigned_on else continue
    if portion.heard_on is none and touched.has_any(verses_in([portion.passage])) {
      has_later = @portions.any(other => other.assigned_on is some(later) and later > day)
      portion.standing = if has_later { :recent } else { :new }
    }
  }

  (@portions, @joins, @sides) = (again.portions, again.joins, again.sides)
}

fn Model.relive(edit self, number: Int, event: Event) {
  match event {
    :lesson(lesson) => if lesson.entry is some(entry) {
      (@today, @plan.standard) = (lesson.day, lesson.standard)
      @grade(entry.recitation)
      @practice(entry, lesson.learned)
    }
    :dismissal(one, other) => @dismiss(one, other)
    :securing(standard) => {
      @plan.standard = standard
      at = @portions.find_where(portion => portion.secured_by == number) else return
      if @portions[at].standing == :secure and not @passes(@portions[at]) {
        @portions[at].standing = :recent
      }
    }
  }
}
