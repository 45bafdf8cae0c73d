# Notes

## Rules that must always hold

1. None of my old courses is in two awards.
2. I'm never awarded more credits than I earned.
3. A precedent applies to me only within its stated years and minimum grade.
4. An exception for one student never becomes a precedent without the department's approval.
5. Only the department rules on its courses, only a registrar withholds one, only a dean decides an
   appeal, and nobody judges their own case.
6. Once my statement is posted, it never changes. A late transcript or a late appeal is refused.
7. No other student sees my case.
8. A candidate is left out only because suggestions ranked ahead of it have filled one of the two
   limits: three for an old course, or four for a new one.
9. A suggestion earns me nothing until it's approved.
10. Faculty are never shown an old course, a match or a note of mine that's in none of their
    department's matches, apart from the moment that a queue takes to catch up.
11. A decision that names a version is saved only if its sender would still be shown that version. Two
    replies to one reader about one case have the same version exactly when the rest of them is the same.
    So a precedent or the catalog can change it, but a restart, the history and whatever else the reader
    isn't shown can't.
12. Nobody decides my appeal against their own refusal or withholding. A dean gets 403 if they ever refused
    or revoked that combination for me, withheld that course from me, or wrote a `not_equivalent` precedent
    about it that covers my years and grades. That holds even if it has since been reversed, set aside,
    retired or replaced.
13. Each credit that I earned is accounted for exactly once: in an award, as elective credit, or as lost
    with a reason.
14. I get no elective credit for a course that's withheld or below the minimum grade, and none that takes
    me past `up_to`.
15. My decision and the precedent that I asked for with it are both saved, or neither is. That precedent
    is then listed, applied and retired like any other.
16. A ruling, a referral, a withholding or an appeal about my course stands until a correction removes that
    course, or changes its credits, year, grade or set of topics. It's then set aside, and the history says
    so. Only those whose job it is can reverse it meanwhile.
17. A question or an appeal that waits unchanged is shown to me exactly once as I page through my queue.
18. My queue's pages depend on nothing but my department's questions.

## Other rules

Transcripts and staff

- The registrar enters a transcript with its credits already converted to this college's units, and lists
  a repeated course once. A course can't be from a future year.
- An F earns nothing and is never matched. A P earns its credits, but meets only a minimum grade of P
  or F.
- Two topics are the same if they differ only in case, or in spaces at their ends. A transcript still shows
  them as they were sent.
- Registrars can't change their own case or post. They're trusted to appoint the right people.
- A registrar with an open case may edit the catalog and programs, including their `electives`. Another
  registrar posts that case.
- No account is ever deleted.

Rulings and precedents

- A precedent's years are the calendar years in which the old courses were taken, and include both ends.
  Each old course of its combination has to meet those years and its grade.
- A student may appeal a precedent's refusal.
- If several precedents apply to one combination, the newest wins.
- A ruling or an appeal for one student outranks any precedent, but a precedent answers a question
  that's still open.
- Making or retiring a precedent that applies to your own open case counts as judging it, and gets 403. So
  does the whole of a decision that asks for one. A colleague has to do it, or it waits until your statement
  is posted.
- A precedent applies to its author if they made it before it touched their case.
- A precedent that's made with a decision needn't cover that student. Their own decision stands either way,
  cites no precedent, and outlasts this one's retirement. Their history gets one entry, which doesn't
  mention it.
- An open case follows the current catalog, program and precedents. A course that moves to another
  department keeps its rulings, and that department takes them over.

The order of errors

- An action, on a combination or on an old course, or a posting gets the first of these that applies:
  1. 400 for a bad body. That includes a bad `precedent`, and an action that belongs to the other route.
  2. 400 `needs_note`.
  3. 403 or 404, if it isn't its sender's to send.
  4. 400 `unknown_course`.
  5. 409 `posted`.
  6. 409 `case_changed`.
  7. `not_passed`, `too_many_reviews`, `wrong_status`, `appeal_pending` or `questions_open`, in that order.

What faculty see

- In someone else's case, open or posted, faculty are shown `student`, `stage`, `program`, their
  department's matches, and the old courses in those matches, in the transcript's order. They see no
  `credit`, and nothing of a withholding, even for one of those courses.
- Its history has only the entries about those matches' combinations, in full pages.
- Its statement gets 403, posted or not. Faculty with no match get 404 for all three.
- A department's action on courses that the student didn't pass gets the same 409 `wrong_status` as one
  on courses that are in no match, so it tells them nothing. Other actions get 400 `not_passed`.
- A professor sees all of their own case.

Questions

- The candidates for a suggestion are:
  - a single course that covers at least half of the new course's topics;
  - a pair from one institution that covers at least half, if each adds one of those topics that the
    other lacks, or if each has at least one of them and their credits together are no more than the
    new course's;
  - a combination that a precedent accepts only for other years or grades.
- A combination that a precedent or a person's action has already put in the case is no candidate.
- The most useful match is the one that would add the most credits to an unmet requirement, then the
  one with the most topic coverage, and then the one that would earn the most credits.
- What a match would add, its `degree_credits`, is reckoned with the other awards left where they are. If
  it would replace some, what they count toward the degree is taken off, and it's a candidate only if that
  leaves more than 0.
- Candidates are ranked most useful first. Ties go by institution, then by the sorted old course codes,
  and then by the new course's code. So a refusal brings up the next best.
- A department's queue has the questions that wait for a syllabus last. Its ties go by student's id, and
  then as for candidates, whether they were suggested or referred. Appeals go in that order too, and a
  student's appeals about a course come after their others.
- A `from` that isn't one of that queue's cursors gets its first page.
- After a change to the catalog, a program or a precedent, or an upgrade that changes these rules, the
  queues take a moment to catch up. Meanwhile one may still list a question that has just stopped being
  its department's. The case and its history never lag.

The fit

- One old course is never split between two new ones, and what's left of it can only be elective credit.
- An award counts toward at most one requirement, even in part.
- The fit prefers the most credits toward requirements, then the most credits in awards, then the most
  credits spent from courses below the program's minimum grade for electives, and then the fewest old
  courses. An award spends the lesser of its credits and what its courses below that grade earned.

Elective credit

- Awards, requirements, `unused`, suggestions and priorities take no account of withholding or `up_to`. The
  minimum grade affects them only by breaking the fit's ties. Elective credit counts toward no requirement.
- An award draws first on those of its courses that are withheld or below the program's minimum grade,
  and then on the others. Each group goes in the transcript's order. Grades compare as for precedents.
- An open, refused or dropped question doesn't stop its courses from being elective credit.
- Electives are given in the transcript's order until `awarded`, which includes them, reaches `up_to`.
  The last may be given in part. Awards are never cut, even above `up_to`.
- A program without `electives`, or with null, gives none and has no minimum grade.
- A course that loses credit has the first reason that applies: `no_electives`, `low_grade`, `withheld`
  or `over_limit`.
- Any passed course can be withheld, under any program, and stays so while it's `appealed` or `denied`.
  That stops only its elective credit, so a department can still accept it.
- A dean's grant lifts neither the minimum grade nor `up_to`.

Statements

- There's no deadline for appeals: the registrar chooses when to post. Questions that are dropped then get
  no award.
- A statement that was posted before there was elective credit has no `elective` or `courses`.

Limits

- A transcript has at most 100 courses, and a course 50 topics and 100 credits, to two decimal places.
- A program has at most 50 requirements, each of up to 500 courses and 1,000 credits.
- A note or a syllabus is text, of at most 20,000 characters.
- A page ends early once it has about 1 MB, as a history with long notes may.
- A request has at most 2 MB, which the longest transcript can exceed if its topics aren't in ASCII.
- A change has about a second, or it gets 422 and isn't saved. A correction or an action reaches that if
  100 courses each share half of their topics with 4,000 to 10,000 new ones, depending on the machine. For
  a spent course, it's mostly those in unmet requirements that count. An action with a `precedent` reaches
  it about a third sooner if its sender's own open case is that large too.
- Nothing more can be referred once people have acted on 200 combinations in a case.
