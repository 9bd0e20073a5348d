// Loads and saves one student's rows.
import server/private_rows { Private }
import ./access { Student }
import ./plan { Plan }
import ./state { State }

pub fn find_plan(state: State, student: Student) -> Plan? {
  student.open(try state.plans.get(student.key()))
}

pub fn save_plan(edit state: State, student: Student, plan: Plan) {
  state.plans.put(student.key(), Private(student.id, plan))
}
