import tasks
import server/scenarios { day, wait }
import ../scenes { new_class, with_server }

with scenarios

test "a session needs a plan" {
  with_server(() => {
    expect new_class().begin_session().text_at("error") == "no_plan"
  })
}

test "a day has one new portion, however many ask for it at once" {
  with_server(() => {
    class = new_class()
    _ = class.set_plan([114])
    replies = simulate(only: [], () => tasks.map_index(3, _ => class.begin_session()))
    for reply in replies + [class.session()] {
      expect reply.json_at("new.passage") == `{"surah":114,"first":1,"last":3}`
      expect reply.text_at("new.verses.2.text") == "إِلَٰهِ ٱلنَّاسِ"
    }
  })
}
