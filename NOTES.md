# Notes

## Rules that must always hold

1. None of my old courses is in two awards.
2. I'm never awarded more credits than I earned.
3. A precedent applies to me only within its stated years and minimum grade.
4. An exception for one student never becomes a precedent without the department's approval.
5. Only the department rules on its courses, only a registrar withholds one, only a dean decides an
   appeal, and nobody judges their own case.
6. Once my statement is posted, it never changes.
7. No other student sees my case.
8. A candidate is left out only because suggestions ranked ahead of it have filled one of the two
   limits: three for an old course, or four for a new one.
9. A suggestion earns me nothing until it's approved. Its courses may be elective credit meanwhile, as
   they would be without it.
10. Faculty are never shown an old course, a match or a note of mine that's in none of their
    department's matches, apart from the moment that a queue takes to catch up.
11. A decision that names a version is saved only if its sender would still be shown that version.
12. Nobody decides my appeal against their own refusal or withholding.
13. Each credit that I earned is accounted for exactly once: in an award, as elective credit, or as lost
    with a reason.
14. I get no elective credit for a course that's withheld or below the minimum grade, and none that takes
    me past `up_to`.
15. My decision and the precedent that I asked for with it are both saved, or neither is.
16. A precedent that I make with a decision is listed, applied and retired like any other.
17. A decision about my course stands until that course is removed, or its credits, year, grade or topics
    really change. Only those whose job it is can reverse it meanwhile.
18. A question or an appeal that waits unchanged is shown to me exactly once as I page through my queue.
19. My queue's pages depend on nothing but my department's questions.

## Other rules

Transcripts

- A student has one case. The registrar enters its transcript, with credits already converted to this
  college's units, and lists a repeated course once. A course can't be from a future year.
- An F earns nothing and is never matched. A P earns its credits, but meets only a minimum grade of P
  or F.
- Removing a course from a transcript, or changing its credits, year, grade or set of topics, sets aside
  that student's rulings, referrals, withholding and appeals about it. The history says so. Topics compare
  as they do for suggestions, and their order and repeats don't count. Any other correction is saved and
  shown as it was sent, and sets nothing aside.
- Registrars can't change their own case or post. They're trusted to appoint the right people.
- A registrar with an open case may edit the catalog and programs, including their `electives`. Another
  registrar posts that case.
- Nothing is deleted: no account, course, program, case or precedent.

Rulings

- A combination is one to four courses from one institution, for one new course. Each of them has to
  meet a precedent's years, which include both ends, and its grade.
- A precedent's years are the calendar years in which the old courses were taken, and not the year of
  the transfer.
- A refusal is reused too, if the department makes a precedent of it. It has years and a minimum grade
  like any other, and the student may appeal it.
- Making or retiring a precedent that applies to your own open case counts as judging it, and gets 403.
  A colleague has to do it, or it waits until your statement is posted.
- A precedent applies to its author if they made it before it touched their case. It's public, and is
  the same for everyone.
- If several precedents apply to one combination, the newest wins.
- A ruling or an appeal for one student outranks any precedent, but a precedent answers a question
  that's still open.
- An open case follows the current catalog, program and precedents. A course that moves to another
  department keeps its rulings, and that department takes them over.
- A dean's `grant` or `deny` gets 403 if they ever refused or revoked that combination for that student,
  even if a correction has since set that aside. So it does if they wrote a `not_equivalent` precedent
  about it whose years and grade cover the student's courses, even one that's retired or replaced. The
  appeal stays in the queue for another dean, and still holds up the statement.

A precedent with a decision

- A bad `precedent`, or one on an action that decides nothing, gets 400 before the action's other errors,
  even `needs_note`.
- Its years and grade needn't cover the student. Their own decision stands either way, cites no
  precedent, and outlasts this one's retirement. Their history gets one entry, which doesn't mention it.
- Its sender has to be someone who could make it by `POST /precedents`. So the whole request gets 403 if
  they're a dean, or if the precedent would apply to their own open case. Those are refusals of access,
  and come before `posted` and `case_changed`.
- An action on an old course gets 400 if it has a `precedent`, even a null one, as for any unknown field.

What faculty see

- In someone else's case, open or posted, faculty are shown `student`, `stage`, `program`, their
  department's matches, and the old courses in those matches, in the transcript's order. They get no
  `credit`.
- Its history has only the entries about those matches' combinations, in full pages.
- Its statement gets 403, posted or not. Faculty with no match get 404 for all three.
- They see nothing of elective credit or withholding, not even for a course in one of their matches.
- A department's action on courses that the student didn't pass gets the same 409 `wrong_status` as one
  on courses that are in no match, so it tells them nothing. Other actions get 400 `not_passed`.
- A professor sees all of their own case.

Versions

- Two replies to one reader about one case have the same `version` exactly when the rest of them is the
  same. So a precedent or the catalog can change it, but a restart can't, and nor can anything that the
  reader isn't shown. The history isn't part of it.
- An action or a posting whose `version` isn't the one that its sender would be shown now gets 409
  `case_changed`, and nothing is saved. Without a `version`, or with null, there's no such check.
- Refusals of access, `needs_note`, `unknown_course` and `posted` come before that check. `not_passed`,
  `too_many_reviews`, `wrong_status`, `appeal_pending` and `questions_open` come after it. A repeated
  `Idempotency-Key` still gets the first reply.

Questions

- The candidates for a suggestion are:
  - a single course that covers at least half of the new course's topics;
  - a pair from one institution that covers at least half, if each adds one of those topics that the
    other lacks, or if each has at least one of them and their credits together are no more than the
    new course's;
  - a combination that a precedent accepts only for other years or grades.
- A combination that a precedent or a person's action has already put in the case is no candidate.
- One whose new course is awarded, or that has a spent old course, is a candidate only if its
  `degree_credits` is above 0. It's then ranked, limited and waited for like any other.
- Topics have to be the same, apart from case and spaces at their ends.
- The most useful match is the one that would add the most credits to an unmet requirement, then the
  one with the most topic coverage, and then the one that would earn the most credits.
- What a match would add is reckoned with the other awards left where they are. If it would replace
  some, what they count toward the degree is taken off.
- The candidates are gone through most useful first. Ties go by institution, then by the sorted old
  course codes, and then by the new course's code. Each is suggested, unless one of its old courses
  is already in three suggestions, or its new course in four. So a refusal brings up the next best.
- A department's queue has the most useful questions first, and those that wait for a syllabus last.
  Ties go by student's id, and then as for candidates, whether they were suggested or referred. Appeals go
  in that order too, and a student's appeals about a course come after their others.
- A `from` that isn't one of that queue's cursors gets its first page.
- After a change to the catalog, a program or a precedent, or an upgrade that changes these rules, the
  queues take a moment to catch up. Meanwhile one may still list a question that has just stopped being
  its department's. The case and its history never lag.
- Questions that are dropped when a statement is posted get no award, and can't be appealed.

The fit

- A match earns the lesser of what its old courses earned and what the new course is worth. One old
  course is never split between two new ones, and what's left of it can only be elective credit.
- A new course is awarded once, and counts toward at most one requirement, even in part.
- The fit prefers the most credits toward requirements, then the most credits in awards, then the most
  credits spent from courses below the program's minimum grade for electives, and then the fewest old
  courses. An award spends the lesser of its credits and what its courses below that grade earned.
- Its search has a limit, which a case can reach if the degree's requirements overlap, or if many matches
  compete for the same courses. It then gets the best fit that was found, with `is_best_fit` false, which
  may be well short of the best.

Elective credit

- Awards, requirements, `unused`, suggestions and priorities take no account of withholding or `up_to`. The
  minimum grade affects them only by breaking the fit's ties. Elective credit counts toward no requirement.
- An award draws first on those of its courses that are withheld or below the program's minimum grade,
  and then on the others. Each group goes in the transcript's order. Grades compare as for precedents.
- What's left of a course is elective credit, unless the course is withheld or below that grade. An open,
  refused or dropped question doesn't stop it.
- Electives are given in the transcript's order until `awarded`, which includes them, reaches `up_to`.
  The last may be given in part. Awards are never cut, even above `up_to`.
- A program without `electives`, or with null, gives none and has no minimum grade.
- A course that loses credit has the first reason that applies: `no_electives`, `low_grade`, `withheld`
  or `over_limit`.

Withholding

- Any passed course can be withheld, under any program, and stays so while it's `appealed` or `denied`.
  That stops only its elective credit, so a department can still accept it.
- A grant lifts neither the minimum grade nor `up_to`.
- A dean's `grant` or `deny` gets 403 if they ever withheld that course from that student, even if it
  has since been restored or set aside.
- These actions have the other actions' errors, in the same order. An action that belongs to the other
  route gets 400, like one that doesn't exist.

Statements

- One that was posted before there was elective credit has no `elective` or `courses`.
- A fit with `is_best_fit` false is posted like any other.
- A posted statement can't be corrected, so a late transcript or a late appeal is refused. There's no
  deadline for appeals: the registrar chooses when to post.

Limits

- A transcript has at most 100 courses, and a course 50 topics and 100 credits, to two decimal places.
- A program has at most 50 requirements, each of up to 500 courses and 1,000 credits.
- A note or a syllabus is text, of at most 20,000 characters.
- A page ends early once it has about 1 MB, as a history with long notes may.
- A request has at most 2 MB, which the longest transcript can exceed if its topics aren't in ASCII.
- A change has about a second, or it gets 422 and isn't saved. A correction or an action reaches that if
  100 courses each share half of their topics with 4,000 to 10,000 new ones, depending on the machine. For
  a spent course, it's mostly those in unmet requirements that count. An action with a `precedent` reaches
  it about a third sooner if its sender's own open case is that large too.
- Nothing more can be referred once people have acted on 200 combinations in a case.
