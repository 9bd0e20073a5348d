// Follows a student through random days at school, over HTTP, beside the plain model in
// model.tests.
import json { Json }
import random { Rng }
import server/scenarios { Reply, day, wait }
import ./model {
  Entry, Model, VerseId, names_own_verse, to_recite, verse_meant, verses_in, verses_of, words_in,
}
import ./mushaf { QuotedVerse }
import ./recitation { Recitation, TracedSlip }
import ./samples { hesitating, in_pieces, naming, slipping, verses }
import ./scenes { Class, new_class, with_server }

data Shown { passage: Passage, verses: List<QuotedVerse>, clean_days_left: Int = 0 }
data ShownPair { slips: Int, recite: List<Shown>, compare_with: Shown? }

data ShownSession is Json {
  new: Shown?,
  waiting_for: List<Passage>,
  recent: List<Shown>,
  older: List<Shown>,
  pairs: List<ShownPair>,
  joins: List<Shown>,
}

fn ShownSession.review(self) -> List<Shown> {
  @recent + @older + @joins + @pairs.flat_map(pair => pair.recite)
}

fn verses_shown(shown: [Shown]) -> Set<(Int, Int)> { verses_in(shown.map(each => each.passage)) }

fn check_text(shown: Shown) {
  Passage { surah, first, last } = shown.passage
  expect shown.verses == List.filled_by(last - first + 1, i => QuotedVerse {
    number: first + i,
    text: verses_of(surah)[first + i - 1],
  })
}

fn check(session: ShownSession, model: Model) {
  waiting_for = model.waiting_for()
  expect Set.of(session.waiting_for) == Set.of(waiting_for)
  expect session.new?.passage
    == if waiting_for.is_empty() { model.passages([:new]).first() } else { none }
  expect verses_shown(session.recent) == verses_in(model.passages([:recent]))
  expect verses_in(model.passages([:recent, :secure])).has_all(verses_shown(session.review()))

  secure = model.portions.filter(portion => portion.standing == :secure)
  failed = secure.filter(portion => model.has_failed(portion) and portion.heard_on != model.today)
  expect session.older.is_empty() == secure.is_empty()
  expect verses_in(model.passages([:secure])).has_all(verses_shown(session.older))
  expect verses_shown(session.older).has_all(verses_in(failed.map(portion => portion.passage)))

  // The model only has grades as they are now, so one that was heard today may have been weak.
  weak = secure.filter(portion => model.has_failed(portion) or portion.heard_on == model.today)
  turn = model.older_turn()
  expect verses_shown(session.older).has_all(turn)
  expect turn.union(verses_in(weak.map(each => each.passage))).has_all(verses_shown(session.older))

  if session.new is some(new) { check_text(new) }
  for shown in session.review() + session.pairs.filter_map(pair => pair.compare_with) {
    check_text(shown)
  }
}

// What's shown of a join or a pair. Each passage to recite comes with its days of practice.
data Drilled { recite: List<(Passage, Int)>, compare_with: Passage? = none }

// `owed` has how often each has gone wrong. The worst come first, and ties may go either way.
fn check_worst_first(shown: [Drilled], owed: [(Drilled, Int)], at_most: Int) {
  var left = owed.sorted_by(each => -each.1)
  expect shown.size == min(at_most, owed.size)
  for drilled in shown {
    at = left.find((drilled, left[0].1))
    expect at is not none
    left.remove(at else 0)
  }
}

fn days_shown(shown: [Shown]) -> List<(Passage, Int)> {
  shown.map(each => (each.passage, each.clean_days_left))
}

fn check_practice(session: ShownSession, model: Model) {
  var weak_joins = List<(Drilled, Int)>(), pairs = List<(Drilled, Int)>()
  for join, practice in model.joins {
    if practice.days_left() == 0 { continue }
    weak_joins.push((Drilled { recite: [(join, practice.days_left())] }, practice.stumbles))
  }

  for (one, other), practice in model.sides {
    if other < one { continue }
    var pair = Drilled { recite: [] }
    for key in [(one, other), (other, one)] {
      match to_recite(key.0, model.learned()) {
        some(asked) => pair.recite.push((asked, model.sides[key].days_left()))
        none => pair.compare_with = verses(key.0.0, key.0.1, key.0.1)
      }
    }

    if pair.recite.any(side => side.1 > 0) { pairs.push((pair, practice.stumbles)) }
  }

  shown_joins = session.joins.map(join => Drilled { recite: days_shown([join]) })
  check_worst_first(shown_joins, weak_joins, model.plan.max_joins)

  shown_pairs = session.pairs.map(pair => Drilled {
    recite: days_shown(pair.recite),
    compare_with: pair.compare_with?.passage,
  })

  check_worst_first(shown_pairs, pairs, model.plan.max_pairs)
}

const sample_surahs: List<Int> = [114, 113, 109, 103, 95]

fn any_of<T: Copy>(edit rng: Rng, choices: [T]) -> T { choices[rng.below(choices.size)] }

fn part_of(edit rng: Rng, whole: Passage) -> Passage {
  first = whole.first + rng.below(whole.last - whole.first + 1)
  verses(whole.surah, first, first + rng.below(whole.last - first + 1))
}

fn any_passage(edit rng: Rng) -> Passage {
  surah = any_of(edit rng, sample_surahs)
  part_of(edit rng, verses(surah, 1, verses_of(surah).size))
}

// It's mostly the standard that changes.
fn changed_plan(edit rng: Rng, take plan: Plan) -> Plan {
  match rng.below(6) {
    0 => rng.shuffle(edit plan.surahs)
    1 => plan.new_words = any_of(edit rng, [1, 8, 20])
    2 => (plan.max_joins, plan.max_pairs) =
      (any_of(edit rng, [1, 2, 10]), any_of(edit rng, [1, 2, 5]))
    3 => plan.older_words = any_of(edit rng, [1, 20, 650])
    else => plan.standard = Standard { max_slips: rng.below(2), max_hesitations: rng.below(3) }
  }

  plan
}

// What the session asks for, one portion, a part of that, or verses that may not be assigned.
fn passage_to_hear(edit rng: Rng, session: ShownSession, model: Model) -> Passage {
  portion = any_of(edit rng, model.portions).passage
  match rng.below(8) {
    0..=2 => session.waiting_for.first() else session.new?.passage else portion
    3 | 4 => rng.choice(session.review())?.passage else portion
    5 => portion
    6 => part_of(edit rng, portion)
    else => any_passage(edit rng)
  }
}

// Half of them are clean. Marks favor the two ends of a verse, and a slip is into the opening words
// of some verse, which the teacher may name.
fn random_recitation(edit rng: Rng, passage: Passage) -> Recitation {
  var recited = Recitation { passage }
  for _ in 0..any_of(edit rng, [0, 0, 0, 1, 1, 3]) {
    verse = passage.first + rng.below(passage.last - passage.first + 1)
    last_word = words_in(passage.surah, verse)
    anywhere = 1 + rng.below(last_word)
    word = any_of(edit rng, [1, anywhere, last_word + 1])
    surah = any_of(edit rng, sample_surahs)
    source = 1 + rng.below(verses_of(surah).size)
    recited = if word <= last_word and rng.below(3) > 0 {
      hesitating(recited, verse, word)
    } else {
      spoken = verses_of(surah)[source - 1].words().list().first_items(3).join(" ")
      slipped = slipping(recited, verse, word, spoken)
      if rng.below(2) == 0 { naming(slipped, surah, source) } else { slipped }
    }
  }

  recited
}

data Traced is Json { slips: List<TracedSlip> }

fn hear(class: Class, edit model: Model, recited: Recitation) {
  reply = class.hear(recited)
  if names_own_verse(recited) {
    expect reply.status() == 400 and reply.text_at("error") == "same_verse"
  } else if model.refusal(recited.passage) is some(code) {
    expect reply.status() == 409 and reply.text_at("error") == code
  } else {
    model.hear(entry_of(recited, reply))
  }
}

fn entry_of(recited: Recitation, reply: Reply) -> Entry {
  expect reply.status() == 201

  // slips.tests has whether the competitors are the right ones.
  traced = json.decode<Traced>(reply.body).slips
  expect traced.size == recited.slips.size
  var confused = List<(VerseId, VerseId)>()
  for i, slip in recited.slips {
    meant = verse_meant(recited.passage, slip)
    if slip.into is some(named) {
      confused.push((meant, (named.surah, named.verse)))
    } else if traced[i].competitors.first()?.place is some(spoken) {
      confused.push((meant, (spoken.surah, spoken.verse)))
    }
  }

  Entry { id: reply.text_at("id"), recitation: recited, confused }
}

// Withdraws or corrects a recitation, which is often one of the latest.
fn take_back(class: Class, edit model: Model, edit rng: Rng) {
  id = copy (rng.choice(model.ids.last_items(any_of(edit rng, [2, 8, 100]))) else return)
  recited = random_recitation(edit rng, model.passage_of(id) else model.portions[0].passage)
  corrects = rng.below(2) == 0
  reply = if corrects { class.correct(id, recited) } else { class.withdraw(id) }
  if model.refusal_to_change(id) is some(code) {
    expect reply.status() == 409 and reply.text_at("error") == code
  } else if corrects and names_own_verse(recited) {
    expect reply.status() == 400 and reply.text_at("error") == "same_verse"
  } else if corrects {
    model.withdraw(id, entry_of(recited, reply))
  } else {
    expect reply.status() == 200
    model.withdraw(id, none)
  }

  check_portions(class, model)
}

fn set_plan(class: Class, edit model: Model, plan: Plan) {
  class.save_plan(plan)
  model.set_plan(plan)
}

fn take_step(class: Class, edit model: Model, session: ShownSession, edit rng: Rng) {
  at = rng.below(model.portions.size)
  chosen = model.portions[at].passage
  mark = class.path("portions/{chosen.surah}/{chosen.first}/secure")
  match rng.below(28) {
    0..=3 => {
      wait(day)
      model.today += 1
    }
    4 | 5 => expect class.teacher.put(mark, "").status() == if model.secure(at) { 200 } else { 409 }
    6 => {
      expect class.teacher.delete(mark).status() == 200
      model.unsecure(at)
    }
    7 => {
      known = any_passage(edit rng)
      expect class.add_memorized(known.surah, known.first, known.last).status() == 201
      model.vouch_for(known)
    }
    8 | 9 => set_plan(class, edit model, changed_plan(edit rng, model.plan))
    10 => if rng.choice(model.sides.keys()) is some((one, other)) and one < other {
      path = class.path("confusions/{one.0}.{one.1}-{other.0}.{other.1}")
      expect class.teacher.delete(path).status() == 204
      model.dismiss(one, other)
    }
    11 => {
      // A good day, so that some practice gets finished.
      wait(day)
      model.today += 1
      for shown in session.joins + session.pairs.flat_map(pair => pair.recite) {
        hear(class, edit model, Recitation { passage: shown.passage })
      }
    }
    12..=15 => take_back(class, edit model, edit rng)
    16 | 17 => if session.older.first() is some(shown) {
      for piece in in_pieces(edit rng, shown.passage) { hear(class, edit model, piece) }
    }
    else => {
      passage = passage_to_hear(edit rng, session, model)
      hear(class, edit model, random_recitation(edit rng, passage))
    }
  }
}

data ListedPortion { passage: Passage, stage: Text, meets_standard: Bool }
data Listed is Json { portions: List<ListedPortion> }

fn check_portions(class: Class, model: Model) {
  listed = json.decode<Listed>(class.list("portions").body).portions
  expect listed
    == model.portions
      .sorted_by(each => (each.passage.surah, each.passage.first))
      .map(each => ListedPortion {
        passage: each.passage,
        stage: each.standing.name,
        meets_standard: model.passes(each),
      })
}

test "sessions keep the rules, whatever happens at school" (seed: u32) with scenarios {
  set_time_limit(5m)
  with_server(() => {
    class = new_class()
    standard = Standard { max_slips: 1, max_hesitations: 1 }
    plan = Plan {
      surahs: sample_surahs.map(number => passage.SurahNumber(number)),
      standard,
      new_words: 8,
      older_words: 1,
    }

    var rng = random.new(seed), model = Model { plan }
    set_plan(class, edit model, plan)
    for _ in 0..72 {
      session = json.decode<ShownSession>(class.begin_session().body)
      model.begin_session()
      check(session, model)
      check_practice(session, model)
      take_step(class, edit model, session, edit rng)
    }

    check_portions(class, model)
  })
}
