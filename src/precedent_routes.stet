// A department records and retires its precedents, and any member may read them.
import error
import json { Json }
import server/http { Created, Reply, Request, Response, SignedIn }
import server/verbs { Verbs }
import ./access
import ./changes
import ./combinations { Combination, SentCombination }
import ./paging { Page, Wanted }
import ./precedents { Precedent, Scope, SentScope, Verdict }
import ./state { database }
import ./transcript { Grade, Year }

pub fn add_routes(edit router: http.Router<Text>) {
  router.read("GET /precedents", list)
  router.read("GET /precedents/:id", show)
  router.write("POST /precedents", create)
  router.write("POST /precedents/:id/retire", retire)
}

data PrecedentReply is Json {
  id: Text,
  combination: Combination,
  verdict: Verdict,
  first_year: Year,
  last_year: Year,
  minimum_grade: Grade,
  author: Text,
  is_retired: Bool,
}

fn describe(id: Str, precedent: Precedent) -> PrecedentReply {
  Precedent { combination, verdict, scope, author, is_retired } = precedent
  Scope { first_year, last_year, minimum_grade } = scope
  PrecedentReply {
    id,
    combination,
    verdict,
    first_year,
    last_year,
    minimum_grade,
    author,
    is_retired,
  }
}

fn list(_: SignedIn<Text>, request: Request, wanted: Wanted) -> Page<PrecedentReply> {
  database.read(request, state => {
    paging.reply(state.precedents.all()
      .page(wanted.from, wanted.limit, (id, precedent) => { describe(id, precedent) }))
  })
}

fn show(_: SignedIn<Text>, id: Str) -> PrecedentReply {
  describe(id, error.found(database.state().precedents.get(id)))
}

data NewPrecedent is Json {
  combination: SentCombination,
  verdict: Verdict,
  first_year: Year,
  last_year: Year,
  minimum_grade: Grade,
}

fn create(caller: SignedIn<Text>, request: Request, sent: NewPrecedent) -> Response {
  NewPrecedent { combination, verdict, first_year, last_year, minimum_grade } = sent
  scope = SentScope { first_year, last_year, minimum_grade }.checked()

  database.write(request, caller, (state, tx) => {
    precedent = Precedent { combination: combination.sorted(), verdict, scope, author: tx.user_id }
    access.writer_for(state, tx).must_have_say_over(state, precedent)
    id = changes.add_precedent(edit state, edit tx, precedent)
    Created(describe(id, precedent)).respond()
  })
}

fn retire(caller: SignedIn<Text>, request: Request, id: Str) -> Response {
  database.write(request, caller, (state, tx) => {
    stated = error.found(state.precedents.get(id))
    access.writer_for(state, tx).must_have_say_over(state, stated)
    precedent = changes.retire_precedent(edit state, tx, id, stated)
    http.json_of(200, describe(id, precedent))
  })
}
