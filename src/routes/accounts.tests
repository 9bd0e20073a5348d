import server/scenarios { anonymous, as_user }
import ../scenes { sign_up, with_server }

test "a new password shuts out whoever knew the old one" with scenarios {
  with_server(() => {
    ann = sign_up("ann").client
    changed =
      ann.post("/password", `{"old_password":"a long password","new_password":"a better one"}`)
    expect as_user("ann").with_login(changed).get("/schools").status() == 200
    expect ann.get("/schools").status() == 401
    expect anonymous().post("/login", `{"name":"ann","password":"a long password"}`).status() == 401
    expect anonymous().post("/login", `{"name":"ann","password":"a better one"}`).status() == 200
  })
}
