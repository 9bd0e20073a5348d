// Starts the server. Its settings are HOST, PORT, HOSTS, DATA and FOUNDING_KEY.
//
// What enforces each rule in NOTES.md:
// 1. Exact text: only `Mushaf.quote` makes a Quote, and comparing uses a separate Concordance.
// 2. Whole verses: the type Passage, the claims in course.stet, and `are_apart` in `State.rules`.
// 3. New material waits: `State.rules`, and the claims in session.stet and portion.stet.
// 4. Only a teacher secures, grades, withdraws or corrects: `State.rules`, for every route.
// 5. The competing passage: the claims in slips.stet and confusions.stet, and slips.tests. For one
//    that a teacher names, those in named_verses.stet, findings.stet and `Counted.changed_pairs`.
// 6. Weak joins: the claims in joins.stet, `State.rules`, and the last two claims below.
// 7. Private records: the first claim below, those in access.stet, access.tests and main.tests.
// 8. Founding takes the key: the second claim below, and the one on `access.permit_founding`.
// 9. The wrong next verse: the claims on `Marked.due_at` and in findings.stet, and
//    routes/practice.tests.
// 10. Only the remaining recitations count: the claims in ledger.stet, routes/withdrawals.tests
//     and named_verses.tests.
// 11. The history keeps everything: `State.rules`, for every route.
// 12. Pieces make a turn: the claims on `Portion.hear`, rotation.tests and routes/sessions.tests.
// 13. The text's own letters: `Sought.matches`, and concordance.tests.
// 14. One text for a recitation: the claims on `recitations.add` and `withdrawals.correct`, and
//     routes/recitations.tests.
//
// The claims in counting.stet and routes/sessions.stet carry rules 5, 6 and 9 through to the saved
// rows and the session. session.tests tries rules 1 to 3, 5, 6, 9, 10 and 12 together, over HTTP.

import cores
import settings
import system
import server/auth
import server/config
import server/http
import server/members
import server/private_rows { Private }
import server/saved_state
import server/saved_state_disk
import ./access
import ./recitation { Withdrawal }
import ./records
import ./routes/accounts
import ./routes/plans
import ./routes/portions
import ./routes/practice
import ./routes/recitations
import ./routes/schools
import ./routes/sessions
import ./routes/text
import ./routes/withdrawals
import ./school { School }
import ./state { database }

// A stored row can only be read for someone whom access.stet has let in.
claim never uses private_rows.read_as except [
  access.to_read,
  access.to_change,
  access.InSchool.student,
  state.State.rules,
]

// Only one route makes a school's row, and only once that request's key has been accepted.
claim before Private<School>.new(_, _) inside schools.found { access.permit_founding returned _ }

// A withdrawal lets its change make a heard portion new and undo a join's practice, so no other
// route may make one.
claim never uses Withdrawal.new except [withdrawals.withdraw, withdrawals.correct]
claim never uses records.add_withdrawal except [withdrawals.withdraw, withdrawals.correct]

fn add_routes(edit router: http.Router<Text>) {
  accounts.add_routes(edit router)
  schools.add_routes(edit router)
  text.add_routes(edit router)
  plans.add_routes(edit router)
  sessions.add_routes(edit router)
  recitations.add_routes(edit router)
  withdrawals.add_routes(edit router)
  portions.add_routes(edit router)
  practice.add_routes(edit router)
  router.health("/healthz", () => true)
}

fn sign_in(request: http.SignInRequest) -> auth.SignIn<Text> {
  members.identify_caller(request, database.members())
}

pub fn main() {
  system.private_file_modes()  // so that this machine's other users can't read what it saves
  host = settings.host("HOST") else "127.0.0.1"
  port = settings.port("PORT") else 8080

  http_config = http.Config { max_body: 65_536 }

  // Check the settings first, since opening the data may upgrade it, and that can't be undone.
  http_config.validate(host)
  founding_key = access.FoundingKey.from_settings()
  with settings.Given = settings.give(founding_key),
      saved_state.Store = saved_state_disk.open(database) {
    cores.each(config.core_count(port), _ => {
      http.serve(
        host,
        port,
        http_config,
        sign_in,
        http.coded_errors,
        add_routes,
        store: database.upkeep(),
      )
    })
  }
}
