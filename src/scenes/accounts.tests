// Signing up, logging in and appointing staff.
import tasks
import server/scenarios { anonymous }
import ./helpers { appoint, log_in, restart, sign_up, with_server }

with scenarios

test "the operator names the first registrar, and whoever joins is a student" {
  with_server(() => {
    expect sign_up("ann").get("/me").text_at("role") == "student"
    expect anonymous().get("/me").status() == 401

    restart()
    expect log_in("rita").get("/me").text_at("role") == "registrar"
  })
}

test "only a registrar appoints and dismisses staff" {
  with_server(() => {
    (rita, fay) = (log_in("rita"), sign_up("fay"))
    expect appoint(fay, fay, "dean").status() == 403
    expect appoint(rita, fay, "faculty").status() == 400
    expect appoint(rita, fay, "faculty", "MATH").status() == 200
    expect fay.get("/me").text_at("department") == "MATH"
    expect rita.get("/staff").int_at("staff.size") == 2 and fay.get("/staff").status() == 403
    expect rita.put("/members/nobody/post", `{"role":"dean"}`).status() == 404

    expect appoint(rita, fay, "student").status() == 200
    expect fay.get("/me").text_at("role") == "student"
  })
}

test "there's always a registrar left" {
  with_server(() => {
    registrars = [log_in("rita"), sign_up("rex")]
    expect appoint(registrars[0], registrars[0], "student").status() == 403
    expect appoint(registrars[0], registrars[1], "registrar").status() == 200

    statuses = simulate(only: [], () => {
      tasks.map_index(2, i => appoint(registrars[i], registrars[1 - i], "student").status())
    })

    expect statuses.sorted() == [200, 403]
  })
}

test "a member changes their password" {
  with_server(() => {
    rita = log_in("rita")
    change = `{"old_password":"rita password","new_password":"something longer"}`
    expect rita.put("/me/password", change).status() == 200
    expect rita.get("/me").status() == 401
    expect anonymous().post("/login", "name=rita&password=something+longer", :form).status() == 200
  })
}

test "logging out ends only that session, and for good" {
  with_server(() => {
    (first, second) = (sign_up("ann"), log_in("ann"))
    expect first.post("/logout", "").status() == 204
    for _ in 0..2 {
      expect first.get("/me").status() == 401 and second.get("/me").status() == 200
      restart()
    }
  })
}

test "the health check needs no token" {
  with_server(() => { expect anonymous().get("/healthz").status() == 200 })
}
