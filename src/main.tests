// These tests run the real server on a simulated network, disk and clock.
import server/scenarios { TestClient, anonymous, as_user, kill, start }

with scenarios

const first_registrar: List<Text> = ["REGISTRAR_NAME=rita", "REGISTRAR_PASSWORD=rita password"]

fn with_server(scene: fn()) { scenarios.run(main, settings: first_registrar, scene) }

fn enter(path: Str, name: Str) -> TestClient {
  as_user(name).with_login(anonymous().post(path, "name={name}&password={name}+password", :form))
}

fn sign_up(name: Str) -> TestClient { enter("/join", name) }
fn log_in(name: Str) -> TestClient { enter("/login", name) }

test "the operator names the first registrar, and whoever joins is a student" {
  with_server(() => {
    expect sign_up("ann").get("/me").text_at("role") == "student"
    expect anonymous().get("/me").status() == 401

    kill()
    start([])
    expect log_in("rita").get("/me").text_at("role") == "registrar"
  })
}
