// Founding a school.
import json { Json }
import server/http { Created, Reply, Request, Response, SignedIn }
import server/private_rows { Private }
import server/verbs { Verbs }
import ../school { Name, School, ZoneName }
import ../state { database }

pub fn add_routes(edit router: http.Router<Text>) { router.write("POST /schools", found) }

data NewSchool is Json { name: Name, time_zone: ZoneName }
data SchoolView is Json { id: Text, name: Text, time_zone: Text }

fn found(caller: SignedIn<Text>, request: Request, new: NewSchool) -> Response {
  database.write(request, caller, (state, tx) => {
    id = tx.new_id()
    state.schools.insert(id, Private(id, School { name: new.name, time_zone: new.time_zone }))
    Created(SchoolView { id, name: new.name, time_zone: new.time_zone }).respond()
  })
}
