import tasks
import server/scenarios { day, wait }
import ../samples { clean, hesitating }
import ../scenes { class_learning, with_server }

with scenarios

test "a weak join stays in practice, though its portion is secure and each verse is clean" {
  with_server(() => {
    class = class_learning([114])
    _ = class.hear(hesitating(clean(114, 1, 3), 3, 1))
    expect class.teacher.put(class.path("portions/114/1/secure"), "").status() == 200
    for _ in 0..3 {
      wait(day)
      for verse in [2, 3] { expect class.hear(clean(114, verse, verse)).status() == 201 }
    }

    for _ in 0..3 {
      wait(day)
      expect class.session().json_at("joins.0.passage") == `{"surah":114,"first":2,"last":3}`
      _ = class.hear(clean(114, 2, 3))
    }

    expect class.session().json_at("joins") == "[]"
  })
}

test "the join between two portions is tracked, and recitations at the same time all count" {
  with_server(() => {
    class = class_learning([114])
    _ = class.add_memorized(114, 4, 6)
    _ = simulate(
      only: [],
      () => tasks.map_index(3, _ => class.hear(hesitating(clean(114, 3, 4), 4, 1))),
    )

    list = class.student.get(class.path("joins"))
    expect list.int_at("joins.size") == 1 and list.int_at("joins.0.passage.first") == 3
    expect list.int_at("joins.0.times_heard") == 3 and list.int_at("joins.0.hesitations") == 3
  })
}
