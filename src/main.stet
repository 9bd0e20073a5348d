// Starts the server. Its settings are HOST, PORT, HOSTS and DATA.
//
// What enforces each rule in NOTES.md:
// 1. Exact text: only `Mushaf.quote` makes a Quote, and comparing uses a separate Concordance.
// 2. Whole verses: the type Passage, and the claims in course.stet.
// 3. New material waits: the claims in session.stet, and on `Portion.hear` and `Side.to_recite`.
// 4. Only a teacher secures or grades: `State.rules`, for every route.
// 5. The competing passage: slips.tests and routes/practice.tests.
// 6. Weak joins: the claim on `Join.hear`, and routes/practice.tests.
// 7. Private records: the claim below, those in access.stet, and main.tests.

import cores
import settings
import system
import server/auth
import server/config
import server/http
import server/members
import server/private_rows
import server/saved_state
import server/saved_state_disk
import ./access
import ./routes/accounts
import ./routes/plans
import ./routes/portions
import ./routes/practice
import ./routes/recitations
import ./routes/schools
import ./routes/sessions
import ./routes/text
import ./state { database }

// A stored row can only be read for someone whom access.stet has let in.
claim never uses private_rows.read_as except [
  access.to_read,
  access.to_change,
  access.InSchool.student,
  state.State.rules,
]

fn add_routes(edit router: http.Router<Text>) {
  accounts.add_routes(edit router)
  schools.add_routes(edit router)
  text.add_routes(edit router)
  plans.add_routes(edit router)
  sessions.add_routes(edit router)
  recitations.add_routes(edit router)
  portions.add_routes(edit router)
  practice.add_routes(edit router)
  router.health("/healthz", () => true)
}

fn sign_in(request: http.SignInRequest) -> auth.SignIn<Text> {
  members.identify_caller(request, database.members())
}

pub fn main() {
  system.private_file_modes()  // so that this machine's other users can't read what it saves
  host = settings.host("HOST") else "127.0.0.1"
  port = settings.port("PORT") else 8080

  http_config = http.Config { max_body: 65_536 }

  // Check the settings first, since opening the data may upgrade it, and that can't be undone.
  http_config.validate(host)
  with saved_state.Store = saved_state_disk.open(database) {
    cores.each(config.core_count(port), _ => {
      http.serve(
        host,
        port,
        http_config,
        sign_in,
        http.coded_errors,
        add_routes,
        store: database.upkeep(),
      )
    })
  }
}
