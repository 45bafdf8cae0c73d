// The registrar posts a case's statement, which is final.
import tasks
import server/scenarios
import ./helpers { first_half, make_precedent, old_course, restart, retire, ruling, with_college }

with scenarios

test "a statement waits for appeals, and for questions unless the registrar drops them" {
  with_college(college => {
    rita = college.registrar
    ann = college.admit("ann", [old_course("M1", first_half), old_course("W1", "essays")])
    expect ann.client.get("{ann.path}/statement").status() == 404
    expect ann.act(college.math, "refuse").status() == 200
    expect ann.act(ann.client, "appeal").status() == 200
    expect ann.post(rita, drops_questions: true).text_at("error") == "appeal_pending"
    expect ann.act(college.dean, "grant").status() == 200
    expect ann.post(rita).text_at("error") == "questions_open"
    for outsider in [ann.client, college.math, college.dean] {
      expect ann.post(outsider, drops_questions: true).status() == 403
    }

    expect ann.post(rita, drops_questions: true).json_at("credit.awarded") == "3.00"
    expect ann.matches() == ["M1 CALC granted"] and college.queue("ENGL").is_empty()
    expect rita.get("/cases").int_at("items.size") == 0
    expect rita.get("/cases?stage=posted").int_at("items.size") == 1
  })
}

test "nothing changes a posted statement" {
  with_college(college => {
    rita = college.registrar
    id = make_precedent(college.math, ruling("M1", "STAT"))
    ann = college.admit("ann", [old_course("M1"), old_course("M2")])
    posted = ann.post(rita)
    expect posted.status() == 201 and posted.json_at("credit.awarded") == "3.00"

    expect ann.post(rita).text_at("error") == "posted"
    expect ann.send_transcript(rita, [old_course("M3")]).text_at("error") == "posted"
    expect ann.act(ann.client, "refer", "M2").status() == 409
    expect ann.act(college.math, "revoke", target: "STAT").status() == 409

    expect retire(college.math, id).status() == 200
    _ = make_precedent(college.math, ruling("M2", "CALC"))
    college.offer("STAT", 1, "sampling regression")
    restart()
    expect ann.client.get("{ann.path}/statement").body == posted.body
    expect ann.case().json_at("credit") == posted.json_at("credit")
  })
}

test "an appeal that races the statement either stops it or is refused" {
  with_college(college => {
    ann = college.admit("ann", [old_course("M1", first_half)])
    expect ann.act(college.math, "refuse").status() == 200
    statuses = simulate(only: [], () => tasks.map_index(2, i => {
      if i == 0 {
        ann.act(ann.client, "appeal").status()
      } else {
        ann.post(college.registrar).status()
      }
    }))

    expect statuses == [200, 409] or statuses == [409, 201]
  })
}
