// The rules that every change to the stored data has to pass. Each is a function below, in the
// order that `rules` lists them. Its `proved require` has to stay in `rules`, which is what passes
// it on to each route and job.
part of state

pub State is saved_state.Stored {
  keeps_members = true

  fn rules(before: State, after: State, edit tx: Tx) {
    // A new table won't compile until it's listed here.
    State {
      posts: _,
      catalog: _,
      programs: _,
      precedents: _,
      cases: _,
      history: _,
      waiting: _,
      stale: _,
      queues_edition: _,
    } = after

    // The staff, the catalog and the programs
    kept_staff =
      tx.keeps_rule("only a registrar appoints staff", only_registrars_appoint(before, after, tx))
    proved require kept_staff

    kept_offer = tx.keeps_rule(
      "only a registrar edits the catalog or a program",
      only_registrars_edit_courses_and_programs(before, after, tx),
    )
    proved require kept_offer

    kept_codes =
      tx.keeps_rule("no course or program is removed", courses_and_programs_stay(before, after))
    proved require kept_codes

    // Precedents
    kept_authors = tx.keeps_rule(
      "only its department makes or retires a precedent",
      only_departments_set_precedents(before, after, tx),
    )
    proved require kept_authors

    kept_interests = tx.keeps_rule(
      "nobody makes or retires a precedent for their own case",
      nobody_sets_their_own_precedent(before, after, tx),
    )
    proved require kept_interests

    kept_wording = tx.keeps_rule(
      "a precedent can be retired, but not reworded",
      precedents_keep_their_words(before, after),
    )
    proved require kept_wording

    // Cases
    kept_owners = tx.keeps_rule(
      "a case belongs to its student, and is never removed",
      cases_stay_with_students(before, after),
    )
    proved require kept_owners

    // These two are proved where a case is saved, in `put_case`.
    tx.guard_rule(
      "each part of a case is changed only by those whose job it is",
      duties_are_kept(before, after, tx),
    )
    tx.guard_rule(
      "nobody decides an appeal against their own refusal",
      appeals_get_second_opinions(before, after, tx),
    )

    kept_history = tx.keeps_rule("history is never rewritten", history_only_grows(before, after))
    proved require kept_history

    // Statements
    kept_audits = tx.keeps_rule(
      "a registrar posts a statement, which passes its audit",
      statements_are_audited(before, after, tx),
    )
    proved require kept_audits

    kept_appeals = tx.keeps_rule(
      "no statement is posted during an appeal",
      statements_wait_for_appeals(before, after),
    )
    proved require kept_appeals

    kept_finality = tx.keeps_rule(
      "a case never changes once its statement is posted",
      posted_cases_are_final(before, after),
    )
    proved require kept_finality
  }
}

// The staff, the catalog and the programs

fn is_by_registrar(before: State, tx: Tx) -> Bool {
  before.posts.get(tx.user_id) is some(:registrar)
}

// A registrar whom the operator names has a role, and is added by a change that has no caller.
fn only_registrars_appoint(before: State, after: State, tx: Tx) -> Bool {
  after.posts.all_changes(before.posts, (member, _, _) => {
    if member == tx.user_id {
      tx.role >= 1 and tx.caller_id.is_empty()
    } else {
      is_by_registrar(before, tx)
    }
  })
}

fn only_registrars_edit_courses_and_programs(before: State, after: State, tx: Tx) -> Bool {
  is_unchanged = after.catalog.all_changes(before.catalog, (_, _, _) => false)
    and after.programs.all_changes(before.programs, (_, _, _) => false)
  is_unchanged or is_by_registrar(before, tx)
}

// Rulings and cases refer to courses and programs by their codes.
fn courses_and_programs_stay(before: State, after: State) -> Bool {
  after.catalog.all_changes(before.catalog, (_, _, course) => course is not none)
    and after.programs.all_changes(before.programs, (_, _, program) => program is not none)
}

// Precedents

fn only_departments_set_precedents(before: State, after: State, tx: Tx) -> Bool {
  after.precedents.all_changes(before.precedents, (_, _, precedent) => {
    precedent is some(saved)
      and before.posts.get(tx.user_id) is some(:faculty(department))
      and before.catalog.get(saved.combination.target)?.department == department
  })
}

fn nobody_sets_their_own_precedent(before: State, after: State, tx: Tx) -> Bool {
  after.precedents.all_changes(before.precedents, (_, earlier, later) => {
    precedent = (earlier else later) else return true
    stored = before.cases.get(tx.user_id) else return true
    own = stored.read(private_rows.read_as(tx.user_id)) else return true
    own.statement is not none or not precedent.applies_to(own.transcript)
  })
}

fn precedents_keep_their_words(before: State, after: State) -> Bool {
  after.precedents.all_changes(before.precedents, (_, earlier, later) => {
    earlier is not some(stated) or later == Precedent { ..stated, is_retired: true }
  })
}

// Cases

fn cases_stay_with_students(before: State, after: State) -> Bool {
  after.cases.all_changes(before.cases, (student, _, case) => {
    case is some(saved) and saved.owner == student
  })
}

// Whether `rule` holds of each case that's saved. It's given the student, their case as it was,
// unless it's new, and as it is now. One that's removed or given away is left to the rule above.
inline fn all_saved_cases(
  before: State,
  after: State,
  rule: fn(Text, read Case?, Case) -> Bool,
) -> Bool {
  after.cases.all_changes(before.cases, (student, earlier, later) => {
    reader = private_rows.read_as(student)
    now = later?.read(reader) else return true
    rule(student, earlier?.read(reader), now)
  })
}

fn duties_are_kept(before: State, after: State, tx: Tx) -> Bool {
  all_saved_cases(before, after, (student, earlier, now) => {
    duties.may_save(before, tx.user_id, student, earlier, now)
  })
}

fn appeals_get_second_opinions(before: State, after: State, tx: Tx) -> Bool {
  all_saved_cases(before, after, (student, earlier, now) => {
    was = earlier else return true
    refusals.gives_second_opinions(before, tx.user_id, private_rows.read_as(student), was, now)
  })
}

fn history_only_grows(before: State, after: State) -> Bool {
  after.history.all_old_rows(before.history, _ => false)
}

// Statements

fn statements_are_audited(before: State, after: State, tx: Tx) -> Bool {
  all_saved_cases(before, after, (student, _, case) => {
    statement = case.statement else return true
    is_by_registrar(before, tx)
      and tx.user_id != student
      and audit.passes(before, case, statement.credit)
  })
}

// A posted case is final, so posting it would end an appeal without a dean.
fn statements_wait_for_appeals(before: State, after: State) -> Bool {
  all_saved_cases(before, after, (_, _, case) => {
    case.statement is none
      or (case.reviews.all((_, status) => status is not :appealed)
        and case.withholdings.all((_, status) => status is not :appealed))
  })
}

fn posted_cases_are_final(before: State, after: State) -> Bool {
  after.cases.all_old_rows(before.cases, stored => {
    stored.read(private_rows.read_as(stored.owner))?.statement is none
  })
}
