# Notes

## Open questions about the spec

- Should a precedent apply to the professor who wrote it? Nobody can make or retire one that applies
  to their own open case. But one that they made before their case was opened or corrected applies to
  them as it does to anyone, since it's the department's standing ruling. The alternative is to leave it
  as a question for a colleague.
- Should a precedent alone let a department read a case? A precedent about one of my courses gives its
  department a match, and so my whole case, even if nobody there has anything to decide. One for other
  years also puts me in its queue, so it needn't know my id. The alternative is to show a department only
  the courses in its own matches.
- May a registrar with an open case edit the catalog or their own program? They may, and raising a
  course's credits can raise their own award, though never above what they earned. The alternative is to
  refuse edits that touch their case, as for a professor's precedent.
- May a dean hear an appeal against a refusal that they made as a professor? They may. The alternative
  is to wait for another dean.
- Should a ruling or a posting be refused if the case changed after its sender read it? It isn't, so an
  approval that arrives just after a correction is about the corrected course. The alternative is for
  clients to send the version that they saw.
- Should a statement whose fit may not be the best need the registrar's say-so, since it's final? It's
  posted like any other. The alternative is a flag like `drop_open_questions`.

## Rules that must always hold

1. None of my old courses is spent twice.
2. I'm never awarded more credits than I earned.
3. A precedent applies to me only within its stated years and minimum grade.
4. An exception for one student never becomes a precedent without the department's approval.
5. Only the department rules on its courses, only a dean decides an appeal, and nobody judges their
   own case.
6. Once my statement is posted, it never changes.
7. No other student sees my case.
8. A candidate is left out only because suggestions ranked ahead of it have filled one of the two
   limits: three for an old course, or four for a new one.
9. A suggestion earns me nothing until it's approved.

## Other rules

Transcripts

- A student has one case. The registrar enters its transcript, with credits already converted to this
  college's units, and lists a repeated course once. A course can't be from a future year.
- An F earns nothing and is never matched. A P earns its credits, but meets only a minimum grade of P
  or F.
- Changing or removing a course in a transcript sets aside that student's rulings, referrals and
  appeals about it. The history says so.
- Registrars can't change their own case or post. They're trusted to appoint the right people.
- Nothing is deleted: no account, course, program, case or precedent.

Rulings

- A combination is one to four courses from one institution, for one new course. Each of them has to
  meet a precedent's years, which include both ends, and its grade.
- A precedent's years are the calendar years in which the old courses were taken, and not the year of
  the transfer.
- A refusal is reused too, if the department makes a precedent of it. It has years and a minimum grade
  like any other, and the student may appeal it.
- Making or retiring a precedent that applies to your own open case counts as judging it, and gets 403.
  A colleague has to do it, or it waits until your statement is posted.
- If several precedents apply to one combination, the newest wins.
- A ruling or an appeal for one student outranks any precedent, but a precedent answers a question
  that's still open.
- An open case follows the current catalog, program and precedents. A course that moves to another
  department keeps its rulings, and that department takes them over.
- Faculty who have a match in a case can read all of it, including its history.

Questions

- Suggestions are only about old courses that aren't spent, and new ones that aren't awarded. Among
  those, the candidates are:
  - a single course that covers at least half of the new course's topics;
  - a pair from one institution that covers at least half, if each adds one of those topics that the
    other lacks, or if each has at least one of them and their credits together are no more than the
    new course's;
  - a combination that a precedent accepts only for other years or grades.
- A combination that a precedent or a person's action has already put in the case is no candidate.
- Topics have to be the same, apart from case and spaces at their ends.
- The most useful match is the one that would add the most credits to an unmet requirement, then the
  one with the most topic coverage, and then the one that would earn the most credits.
- What a match would add is reckoned with the other awards left where they are. If it would replace
  some, as a referral may, what they count toward the degree is taken off.
- The candidates are gone through most useful first. Ties go by institution, then by the sorted old
  course codes, and then by the new course's code. Each is suggested, unless one of its old courses
  is already in three suggestions, or its new course in four. So a refusal brings up the next best.
- A department's queue has the most useful questions first, and those that wait for a syllabus last.
- After a change to the catalog, a program or a precedent, or an upgrade that changes these rules, the
  queues take a moment to catch up.
- Questions that are dropped when a statement is posted earn nothing, and can't be appealed.

The fit

- A match earns the lesser of what its old courses earned and what the new course is worth, and it
  uses those old courses up. Nothing is carried over as elective credit, and one old course is never
  split between two new ones.
- A new course is awarded once, and counts toward at most one requirement, even in part.
- The fit prefers the most credits toward requirements, then the most credits in all, and then the
  fewest old courses.
- Its search has a limit, which 20 courses can reach if the degree's requirements overlap. The case
  then gets the best fit that was found, with `is_best_fit` false, and the registrar may still post it.
  That fit is usually the best too, but may not be.

Statements

- A posted statement can't be corrected, so a late transcript or a late appeal is refused. There's no
  deadline for appeals: the registrar chooses when to post.

Limits

- A transcript has at most 100 courses, and a course 50 topics and 100 credits, to two decimal places.
- A program has at most 50 requirements, each of up to 500 courses and 1,000 credits.
- A note or a syllabus is text, of at most 20,000 characters.
- A request has at most 2 MB, which the longest transcript can exceed if its topics aren't in ASCII.
- A change has about a second, or it gets 422 and isn't saved. A correction or an action reaches that if
  100 unspent courses each share half of their topics with about 10,000 new ones.
- Nothing more can be referred once people have acted on 200 combinations in a case.
