// These tests run the real server on a simulated network, disk and clock.
import tasks
import server/scenarios { TestClient, anonymous, as_user, kill, start }

with scenarios

const first_registrar: List<Text> = ["REGISTRAR_NAME=rita", "REGISTRAR_PASSWORD=rita password"]

fn with_server(scene: fn()) { scenarios.run(main, settings: first_registrar, scene) }

fn enter(path: Str, name: Str) -> TestClient {
  as_user(name).with_login(anonymous().post(path, "name={name}&password={name}+password", :form))
}

fn sign_up(name: Str) -> TestClient { enter("/join", name) }
fn log_in(name: Str) -> TestClient { enter("/login", name) }

test "the operator names the first registrar, and whoever joins is a student" {
  with_server(() => {
    expect sign_up("ann").get("/me").text_at("role") == "student"
    expect anonymous().get("/me").status() == 401

    kill()
    start([])
    expect log_in("rita").get("/me").text_at("role") == "registrar"
  })
}

fn id_of(member: TestClient) -> Text { member.get("/me").text_at("id") }

fn appoint(registrar: TestClient, member: TestClient, post: Str) -> Int {
  registrar.put("/members/{id_of(member)}/post", post).status()
}

test "only a registrar appoints and dismisses staff" {
  with_server(() => {
    (rita, fay) = (log_in("rita"), sign_up("fay"))
    expect appoint(fay, fay, `{"role":"dean"}`) == 403
    expect appoint(rita, fay, `{"role":"faculty"}`) == 400
    expect appoint(rita, fay, `{"role":"faculty","department":"MATH"}`) == 200
    expect fay.get("/me").text_at("department") == "MATH"
    expect rita.get("/staff").int_at("staff.size") == 2 and fay.get("/staff").status() == 403
    expect rita.put("/members/nobody/post", `{"role":"dean"}`).status() == 404

    expect appoint(rita, fay, `{"role":"student"}`) == 200
    expect fay.get("/me").text_at("role") == "student"
  })
}

test "there's always a registrar left" {
  with_server(() => {
    registrars = [log_in("rita"), sign_up("rex")]
    expect appoint(registrars[0], registrars[0], `{"role":"student"}`) == 403
    expect appoint(registrars[0], registrars[1], `{"role":"registrar"}`) == 200

    statuses = simulate(only: [], () => {
      tasks.map_index(2, i => appoint(registrars[i], registrars[1 - i], `{"role":"student"}`))
    })

    expect statuses.sorted() == [200, 403]
  })
}

test "a member changes their password" {
  with_server(() => {
    rita = log_in("rita")
    change = `{"old_password":"rita password","new_password":"something longer"}`
    expect rita.put("/me/password", change).status() == 200
    expect rita.get("/me").status() == 401
    expect anonymous().post("/login", "name=rita&password=something+longer", :form).status() == 200
  })
}
