// Founding a school, and the people who belong to it. Nobody is put in a school unless they've
// applied to it.
import error
import json { Json }
import settings
import server/http { Created, Reply, Request, Response, SignedIn }
import server/private_rows { Private }
import server/verbs { Verbs }
import ../access { FoundingKey }
import ../school { Name, Role, School, ZoneName }
import ../state { database }

pub fn add_routes(edit router: http.Router<Text>) {
  router.write("POST /schools", found)
  router.read("GET /schools", list_schools)
  router.write("POST /schools/:school/applications", apply)
  router.read("GET /schools/:school/people", list_people)
  router.write("PUT /schools/:school/people/:person", set_role)
  router.write("DELETE /schools/:school/people/:person", dismiss)
}

data NewSchool is Json { name: Name, time_zone: ZoneName, founding_key: Text }
data SchoolView is Json { id: Text, name: Text, time_zone: Text, role: Role }
data SchoolList is Json { schools: List<SchoolView> }

fn found(
  caller: SignedIn<Text>,
  request: Request,
  sent: http.Later<json.Doc>,
  body: http.Later<NewSchool>,
) -> Response {
  access.permit_founding(
    settings.Given<FoundingKey>.get(),
    sent.read().at("founding_key").as_text(),
  )
  new = body.read()

  // A hash of the request is saved for retries, and guesses at the key could be tested against it.
  without_key = json.object().put("name", new.name).put("time_zone", new.time_zone).finish()
  database.write(request.with_body(without_key), caller, (state, tx) => {
    id = tx.new_id()
    state.schools.insert(id, Private(id, School { name: new.name, time_zone: new.time_zone }))
    state.roles.insert((id, tx.user_id), :head)
    Created(SchoolView { id, name: new.name, time_zone: new.time_zone, role: :head }).respond()
  })
}

fn list_schools(caller: SignedIn<Text>, request: Request) -> SchoolList {
  database.read(request, state => {
    schools = state.roles.all_with_key(it => it.member, caller.id).keys().map(((id, _)) => {
      member = access.to_read(state, caller, id, :see_school)
      School { name, time_zone } = member.details(state)
      SchoolView { id, name, time_zone, role: member.role }
    })

    SchoolList { schools }
  })
}

// Applying again changes nothing.
fn apply(caller: SignedIn<Text>, request: Request, school: Str) -> Response {
  database.write(request, caller, (state, tx) => {
    if not state.schools.has(school) { fail error.not_found() }
    if state.role(school, tx.user_id) is none {
      state.roles.insert((school, tx.user_id), :applicant)
    }

    http.empty(204)
  })
}

data Person { id: Text, name: Text, role: Role }
data People is Json { people: List<Person> }

fn list_people(caller: SignedIn<Text>, request: Request, school: Str) -> People {
  roles = database.read(request, state => {
    teacher = access.to_read(state, caller, school, :teach)
    state.roles.all().under(teacher.school).to_list()
  })

  accounts = database.members()
  people = roles.map((((_, id), role)) => {
    account = accounts.get(id) else panic("accounts are never removed")
    Person { id, name: account.name, role }
  })

  People { people }
}

data NewRole is Json { role: Role }

fn set_role(
  caller: SignedIn<Text>,
  request: Request,
  school: Str,
  person: Str,
  new: NewRole,
) -> Response {
  database.write(request, caller, (state, tx) => {
    access.permit_role_change(state, tx, school, person)
    state.roles.put((school, person), new.role)
    tx.withhold_stored_responses(person)
    http.empty(204)
  })
}

// A student's records are kept, so that they can come back to them.
fn dismiss(caller: SignedIn<Text>, request: Request, school: Str, person: Str) -> Response {
  database.write(request, caller, (state, tx) => {
    access.permit_role_change(state, tx, school, person)
    state.roles.remove((school, person))
    tx.withhold_stored_responses(person)
    http.empty(204)
  })
}
