// What a student gets extra practice on.
import json { Json }
import server/http { Request, SignedIn }
import server/verbs { Verbs }
import ../access
import ../joins { Join }
import ../passage { Passage }
import ../records
import ../state { database }

pub fn add_routes(edit router: http.Router<Text>) {
  router.read("GET /schools/:school/students/:id/joins", list_joins)
}

data JoinView {
  passage: Passage,
  times_heard: Int,
  hesitations: Int,
  slips: Int,
  clean_days_left: Int,
}

data JoinList is Json { joins: List<JoinView> }

fn list_joins(caller: SignedIn<Text>, request: Request, school: Str, id: Str) -> JoinList {
  database.read(request, state => {
    student = access.to_read(state, caller, school, :study).student(state, id)
    JoinList { joins: records.all_joins(state, student).map(join => join_view(join)) }
  })
}

fn join_view(join: Join) -> JoinView {
  Join { verses, times_heard, hesitations, slips, .. } = join
  JoinView {
    passage: verses,
    times_heard,
    hesitations,
    slips,
    clean_days_left: join.clean_days_left(),
  }
}
