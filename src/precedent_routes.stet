// A department records and retires its precedents, and any member may read them.
import error
import json { Json }
import server/http { Created, Reply, Request, Response, SignedIn }
import server/saved_state { Tx }
import server/verbs { Verbs }
import ./access
import ./combinations { Combination, SentCombination }
import ./paging { Page, Wanted }
import ./precedents { Precedent, Scope, Verdict }
import ./queues
import ./state { database, State }
import ./transcript { Grade, Year }

pub fn add_routes(edit router: http.Router<Text>) {
  router.read("GET /precedents", list)
  router.read("GET /precedents/:id", show)
  router.write("POST /precedents", create)
  router.write("POST /precedents/:id/retire", retire)
}

data PrecedentReply is Json {
  id: Text,
  combination: Combination,
  verdict: Verdict,
  first_year: Year,
  last_year: Year,
  minimum_grade: Grade,
  author: Text,
  is_retired: Bool,
}

fn describe(id: Str, precedent: Precedent) -> PrecedentReply {
  Precedent { combination, verdict, scope, author, is_retired } = precedent
  Scope { first_year, last_year, minimum_grade } = scope
  PrecedentReply {
    id,
    combination,
    verdict,
    first_year,
    last_year,
    minimum_grade,
    author,
    is_retired,
  }
}

fn list(_: SignedIn<Text>, request: Request, wanted: Wanted) -> Page<PrecedentReply> {
  database.read(request, state => {
    paging.reply(state.precedents.all()
      .page(wanted.from, wanted.limit, (id, precedent) => { describe(id, precedent) }))
  })
}

fn show(_: SignedIn<Text>, id: Str) -> PrecedentReply {
  describe(id, error.found(database.state().precedents.get(id)))
}

// The scope has no defaults, so that a ruling never reaches further than its department said.
data NewPrecedent is Json {
  combination: SentCombination,
  verdict: Verdict,
  first_year: Year,
  last_year: Year,
  minimum_grade: Grade,
}

fn create(caller: SignedIn<Text>, request: Request, sent: NewPrecedent) -> Response {
  NewPrecedent { combination, verdict, first_year, last_year, minimum_grade } = sent
  if first_year > last_year { fail error.bad_request("the first year is after the last") }

  database.write(request, caller, (state, tx) => {
    viewer = access.writer_for(state, tx)
    viewer.must_teach(state, combination.target)
    precedent = Precedent {
      combination: combination.sorted(),
      verdict,
      scope: Scope { first_year, last_year, minimum_grade },
      author: tx.user_id,
    }

    viewer.must_have_no_stake_in(state, precedent)
    id = tx.new_id()
    state.precedents.insert(id, precedent)
    reassess(edit state, tx, precedent.combination)
    Created(describe(id, precedent)).respond()
  })
}

// The row is kept, since posted statements may cite it.
fn retire(caller: SignedIn<Text>, request: Request, id: Str) -> Response {
  database.write(request, caller, (state, tx) => {
    stated = error.found(state.precedents.get(id))
    viewer = access.writer_for(state, tx)
    viewer.must_teach(state, stated.combination.target)
    viewer.must_have_no_stake_in(state, stated)
    precedent = Precedent { ..stated, is_retired: true }
    state.precedents.put(id, precedent)
    reassess(edit state, tx, precedent.combination)
    http.json_of(200, describe(id, precedent))
  })
}

// Only a student who took the combination's first course can be affected by a precedent about it.
fn reassess(edit state: State, tx: Tx, combination: Combination) {
  first = (combination.institution, combination.courses[0])
  queues.mark_stale(edit state, tx, state.cases.all_with_key(it => it.old_course, first).keys())
}
