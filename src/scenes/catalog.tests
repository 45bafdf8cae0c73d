// The new courses and the programs, which the registrar keeps.
import json
import server/scenarios
import ./helpers { id_of, sign_up, with_college }

with scenarios

// `credits` is JSON.
fn course(credits: Str = "5") -> Text {
  `{"title":"Calculus","department":"MATH","topics":["limits"],"credits":` + credits + "}"
}

// `name` and `code` are those of its second requirement. `electives` is JSON.
fn program(name: Str = "Writing", code: Str = "WRIT", electives: Str? = none) -> Text {
  requirements = [("Calculus", "CALC"), (name, code)].map(((title, required)) => {
    json.object().put("name", title).put("credits", 3).texts("courses", [required]).finish()
  })

  var body = json.object().put("title", "Science").raw_list("requirements", requirements)
  if electives is some(offered) { body = body.raw("electives", offered) }
  body.finish()
}

test "the registrar keeps a catalog and programs that any member can read" {
  with_college(college => {
    ann = sign_up("ann")
    expect ann.get("/courses/CALC").json_at("credits") == "5.00"
    expect ann.get("/programs/BSC").text_at("requirements.1.name") == "Part 2"
    expect ann.get("/programs").text_at("items.0.code") == "BSC"

    next = ann.get("/courses?limit=2").text_at("next")
    expect ann.get("/courses?from={next}").text_at("items.0.code") == "STAT"

    expect college.math.put("/courses/CALC", course()).status() == 403
    expect college.dean.put("/programs/BSC", program()).status() == 403
  })
}

test "a course or a program that makes no sense is refused" {
  with_college(college => {
    rita = college.registrar
    for credits in ["0", "-1", "100.01", "1.234"] {
      expect rita.put("/courses/X", course(credits)).status() == 400
    }

    unknown = rita.put("/programs/BSC", program(code: "NONE"))
    expect unknown.status() == 400 and unknown.text_at("field") == "requirements[1].courses[0]"
    expect rita.put("/programs/BSC", program(name: "Calculus")).status() == 400
  })
}

test "a program may have electives, which need a minimum grade and a limit" {
  with_college(college => {
    rita = college.registrar
    expect not rita.get("/programs/BSC").contains("electives")
    for limit in ["0.01", "64.00", "1000.00"] {
      electives = `{"minimum_grade":"C","up_to":` + limit + "}"
      expect rita.put("/programs/BSC", program(electives: electives)).status() == 200
      expect rita.get("/programs/BSC").json_at("electives") == electives
    }

    bad_electives = [
      `{"minimum_grade":"C","up_to":0}`,
      `{"minimum_grade":"C","up_to":-1}`,
      `{"minimum_grade":"C","up_to":1000.01}`,
      `{"minimum_grade":"C","up_to":1.234}`,
      `{"minimum_grade":"E","up_to":64}`,
      `{"minimum_grade":"C"}`,
      `{"up_to":64}`,
      `{}`,
      `true`,
    ]

    for bad in bad_electives {
      expect rita.put("/programs/BSC", program(electives: bad)).status() == 400
    }

    expect rita.put("/programs/BSC", program(electives: "null")).status() == 200
    expect not rita.get("/programs/BSC").contains("electives")
  })
}

test "a course that moves to another department keeps its rulings, which that one takes over" {
  with_college(college => {
    ann = college.admit_with_only_m1()
    expect ann.act(college.math, "approve").status() == 200
    college.offer("CALC", 4, "limits", department: "ART")
    expect ann.matches() == ["M1 CALC approved"] and ann.awarded() == "4.00"
    expect ann.case().text_at("matches.0.department") == "ART"

    expect college.math.get(ann.path).status() == 404
    expect ann.act(college.math, "revoke").status() == 404
    expect ann.history_pages(college.art) == ["M1 CALC approve"]
    expect college.art.get("{ann.path}/history").text_at("items.0.by") == id_of(college.math)
    expect ann.act(college.art, "revoke").status() == 200 and ann.awarded() == "0.00"
  })
}

test "a page has 1 to 200 items" {
  with_college(college => {
    for (limit, status) in [(0, 400), (200, 200), (201, 400)] {
      expect college.math.get("/courses?limit={limit}").status() == status
    }
  })
}
