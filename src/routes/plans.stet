// A student's plan.
import error
import server/http { Request, Response, SignedIn }
import server/verbs { Verbs }
import ../access
import ../plan { Plan }
import ../records
import ../state { database }

pub fn add_routes(edit router: http.Router<Text>) {
  // allow(mass-assignment): The teacher sets every field of a plan.
  router.write("PUT /schools/:school/students/:id/plan", set)
  router.read("GET /schools/:school/students/:id/plan", show)
}

fn set(caller: SignedIn<Text>, request: Request, school: Str, id: Str, plan: Plan) -> Response {
  database.write(request, caller, (state, tx) => {
    teacher = access.to_change(state, tx, school, :teach)
    student = teacher.student(state, id)
    text = teacher.text(state)
    if plan.surahs.any(number => text.mushaf.surah(number) is none) {
      fail error.bad_request("the school's text lacks one of these surahs", code: "not_in_text")
    }

    // An unheard portion would otherwise hold the student to the plan that it was cut for.
    if records.find_plan(state, student) is some(earlier) and not plan.cuts_like(earlier) {
      records.remove_new_portion(edit state, student)
    }

    records.save_plan(edit state, student, plan)
    http.json_of(200, plan)
  })
}

fn show(caller: SignedIn<Text>, request: Request, school: Str, id: Str) -> Plan {
  database.read(request, state => {
    student = access.to_read(state, caller, school, :study).student(state, id)
    error.found(records.find_plan(state, student))
  })
}
