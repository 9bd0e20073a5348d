// These tests run the real server on a simulated network, disk and clock.
import server/scenarios { TestClient, anonymous, as_user }

fn sign_up(name: Str) -> TestClient {
  as_user(name).with_login(anonymous().post("/join", "name={name}&password={name}+password", :form))
}

test "founding a school takes an account and a real time zone" with scenarios {
  scenarios.run(main, () => {
    ann = sign_up("ann")
    school = `{"name":"An-Nur","time_zone":"Africa/Cairo"}`
    expect anonymous().post("/schools", school).status() == 401
    expect ann.post("/schools", school.replace("Cairo", "Atlantis")).status() == 400
    expect ann.post("/schools", school).text_at("name") == "An-Nur"
  })
}
