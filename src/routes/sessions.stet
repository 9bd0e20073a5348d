// A student's session for today.
import format
import json { Json }
import time { Date }
import server/http { Request, Response, SignedIn }
import server/verbs { Verbs }
import ../access { InSchool, Student }
import ../confusions { Confusion }
import ../joins
import ../mushaf { Mushaf, Quote }
import ../passage { Passage }
import ../portion { Portion }
import ../records
import ../session
import ../state { State, database }

pub fn add_routes(edit router: http.Router<Text>) {
  router.write("POST /schools/:school/students/:id/session", begin)
  router.read("GET /schools/:school/students/:id/session", show)
}

// Assigns the day's new portion, if one is due.
fn begin(caller: SignedIn<Text>, request: Request, school: Str, id: Str) -> Response {
  database.write(request, caller, (state, tx) => {
    member = access.to_change(state, tx, school, :study)
    student = member.student(state, id)
    (plan, portions) = (records.plan(state, student), records.portions(state, student))
    today = member.details(state).day_at(tx.now)
    if session.next_portion(member.text(state).mushaf, plan, portions, today) is some(next) {
      records.save_portion(edit state, student, next)
    }

    http.json_of(200, view(state, member, student, today))
  })
}

fn show(caller: SignedIn<Text>, request: Request, school: Str, id: Str) -> SessionView {
  now = Clock.now()
  database.read(request, state => {
    member = access.to_read(state, caller, school, :study)
    view(state, member, member.student(state, id), member.details(state).day_at(now))
  })
}

// A continuous passage to recite, which may be made of several portions.
data Assignment { text: format.Flat<Quote>, is_heard_today: Bool }

data Practice { text: format.Flat<Quote>, clean_days_left: Int }

// `compare_with` is the verse that the student slipped into, if they haven't learned it yet.
data Pair { slips: Int, recite: List<Practice> = [], compare_with: Quote? = none }

spec fn Pair.has_both(self, confusion: Confusion) -> Bool {
  every side in confusion.sides {
    @compare_with?.passage == side.verse.alone() or any asked in @recite {
      asked.text.value.passage.has(side.verse.surah, side.verse.number)
    }
  }
}

data SessionView {
  date: Date,
  new: Quote?,
  waiting_for: List<Passage>,
  recent: List<Assignment>,
  older: List<Assignment>,
  pairs: List<Pair>,
  joins: List<Practice>,
}

SessionView is Json { writes_null = true }

fn view(state: State, member: InSchool, student: Student, today: Date) -> SessionView {
  // Each weak join and each pair that's owed is shown, unless the day has as many as it may.
  claim if succeeds and result.joins.size < records.plan(state, student).max_joins {
    every join in records.all_joins(state, student) {
      if join.is_weak() {
        any shown in result.joins { shown.text.value.passage == join.verses }
      }
    }
  }

  claim if succeeds and result.pairs.size < records.plan(state, student).max_pairs {
    every (_, confusion) in records.all_confusions(state, student) {
      if confusion.is_owed(portion.learned(records.portions(state, student))) {
        any shown in result.pairs { shown.has_both(confusion) }
      }
    }
  }

  text = member.text(state)
  (plan, portions) = (records.plan(state, student), records.portions(state, student))
  built = session.build(text.mushaf, plan, portions, today)
  learned = portion.learned(portions)
  confused = records.all_confusions(state, student).map(((_, each)) => each)
  SessionView {
    date: today,
    new: built.new.map(new => text.mushaf.quote(new)),
    waiting_for: built.waiting_for,
    recent: built.recent.map(recent => assignment(text.mushaf.quote(recent), portions, today)),
    older: built.older.map(older => assignment(text.mushaf.quote(older), portions, today)),
    pairs: confusions.due(confused, learned, plan.max_pairs)
      .map(due => pair(text.mushaf, due, learned)),
    joins: joins.due(records.all_joins(state, student), plan.max_joins).map(join => Practice {
      text: format.Flat(text.mushaf.quote(join.verses)),
      clean_days_left: join.clean_days_left(),
    }),
  }
}

fn assignment(take quote: Quote, portions: [Portion], today: Date) -> Assignment {
  is_heard_today = portions
    .filter(portion => quote.passage.contains(portion.passage))
    .all(
      portion => portion.grade.latest is some(hearing) and hearing.is_whole and hearing.on == today
    )

  Assignment { text: format.Flat(quote), is_heard_today }
}

fn pair(mushaf: Mushaf, confusion: Confusion, learned: [Passage]) -> Pair {
  claim if confusion.is_owed(learned) { result.has_both(confusion) }
  claim every asked in result.recite { passage.cover(learned, asked.text.value.passage) }

  var shown = Pair { slips: confusion.slips }
  for side in confusion.sides {
    match side.to_recite(learned) {
      some(asked) => shown.recite.push(Practice {
        text: format.Flat(mushaf.quote(asked)),
        clean_days_left: side.drill.clean_days_left,
      })
      none => shown.compare_with = mushaf.quote(side.verse.alone())
    }
  }

  shown
}
