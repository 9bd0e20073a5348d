// What a student gets extra practice on.
import error
import json { Json }
import server/http { Request, Response, SignedIn }
import server/verbs { Verbs }
import ../access
import ../confusions { Confusion }
import ../joins { Join }
import ../passage { Passage }
import ../records
import ../state { database }

pub fn add_routes(edit router: http.Router<Text>) {
  router.read("GET /schools/:school/students/:id/joins", list_joins)
  router.read("GET /schools/:school/students/:id/confusions", list_confusions)
  router.write("DELETE /schools/:school/students/:id/confusions/:confusion", dismiss)
}

data JoinView {
  passage: Passage,
  times_heard: Int,
  hesitations: Int,
  slips: Int,
  clean_days_left: Int,
}

data JoinList is Json { joins: List<JoinView> }

fn list_joins(caller: SignedIn<Text>, request: Request, school: Str, id: Str) -> JoinList {
  database.read(request, state => {
    student = access.to_read(state, caller, school, :study).student(state, id)
    JoinList { joins: records.all_joins(state, student).map(join => join_view(join)) }
  })
}

fn join_view(join: Join) -> JoinView {
  Join { verses, times_heard, hesitations, slips, .. } = join
  JoinView {
    passage: verses,
    times_heard,
    hesitations,
    slips,
    clean_days_left: join.clean_days_left(),
  }
}

data SideView { surah: Int, verse: Int, clean_days_left: Int }
data ConfusionView { id: Text, slips: Int, verses: List<SideView> }
data ConfusionList is Json { confusions: List<ConfusionView> }

fn list_confusions(
  caller: SignedIn<Text>,
  request: Request,
  school: Str,
  id: Str,
) -> ConfusionList {
  database.read(request, state => {
    student = access.to_read(state, caller, school, :study).student(state, id)
    all = records.all_confusions(state, student)
    ConfusionList { confusions: all.map(((pair_id, pair)) => confusion_view(pair_id, pair)) }
  })
}

fn confusion_view(id: Str, pair: Confusion) -> ConfusionView {
  verses = pair.sides.map(side => SideView {
    surah: side.verse.surah,
    verse: side.verse.number,
    clean_days_left: side.drill.clean_days_left,
  })

  ConfusionView { id, slips: pair.slips, verses }
}

// For when the service blamed the wrong passage.
fn dismiss(
  caller: SignedIn<Text>,
  request: Request,
  school: Str,
  id: Str,
  confusion: Str,
) -> Response {
  database.write(request, caller, (state, tx) => {
    student = access.to_change(state, tx, school, :teach).student(state, id)
    if records.find_confusion(state, student, confusion) is none { fail error.not_found() }
    records.remove_confusion(edit state, student, confusion)
    records.save_step(edit state, student, tx.new_id(), :dismissed(confusion))
    http.empty(204)
  })
}
