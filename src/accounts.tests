import server/scenarios
import ./scene { sign_up, with_server }

with scenarios

test "logging out ends only the token that it's sent with" {
  with_server(() => {
    (first, second) = (sign_up("ann"), scene.log_in("ann"))
    expect second.post("/logout", "").status() == 204
    expect second.get("/threads").status() == 401 and first.get("/threads").status() == 200
  })
}
