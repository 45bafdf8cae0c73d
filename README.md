# Transfer Credit Decisions

An HTTP service that decides what a transfer student's courses are worth at their new college. It
applies the departments' precedents, compares topic lists for the other courses, and queues the most
useful matches for faculty first. A dean hears appeals. The accepted combinations are fitted to the
degree's requirements, what's left may be elective credit, and the registrar posts the result as a final
statement.

## Running it

    stet build
    REGISTRAR_NAME=rita REGISTRAR_PASSWORD='a long password' tmp/main

Those two settings add a registrar, unless that name has been used. It listens on `HOST` and `PORT`
(127.0.0.1:8080), and saves its data in the folder `DATA` (data/). To serve it under a host name, list
that in `HOSTS`.

It opens data from before there was elective credit. Take a backup first, since those builds can't open
what this one writes.

In another shell, this takes two old courses through to one new one:

```sh
url=http://127.0.0.1:8080
enter() { curl -s $url/$1 --json "{\"name\":\"$2\",\"password\":\"a long password\"}"; }
field() { sed "s/.*\"$1\":\"\([^\"]*\)\".*/\1/"; }
call() { curl -s -X $2 $url$3 -H "Authorization: Bearer $1" ${4:+--json "$4"}; echo; }

rita=$(enter login rita | field token)
max=$(enter join max | field token)
ann=$(enter join ann | field token)
case=/cases/$(call $ann GET /me | field id)

call $rita PUT /members/$(call $max GET /me | field id)/post '{"role":"faculty","department":"MATH"}'
call $rita PUT /courses/MATH-110 '{"title":"Calculus","department":"MATH","credits":5,
  "topics":["limits","derivatives","integrals"]}'
call $rita PUT /programs/BSC '{"title":"Science",
  "requirements":[{"name":"Calculus","credits":5,"courses":["MATH-110"]}]}'
call $rita PUT $case '{"program":"BSC","transcript":[
  {"institution":"STATE","code":"M1","title":"Calculus I","credits":3,"year":2024,"grade":"B",
   "topics":["limits","derivatives"]},
  {"institution":"STATE","code":"M2","title":"Calculus II","credits":3,"year":2025,"grade":"A-",
   "topics":["integrals"]}]}'

call $max GET /departments/MATH/questions
call $max POST $case/actions '{"action":"approve",
  "combination":{"institution":"STATE","courses":["M1","M2"],"target":"MATH-110"}}'
call $rita POST $case/statement '{}'
```

## Routes

Anyone may join, and is a student until a registrar gives them a post. A case is found by its
student's id, which they get from `GET /me`.

| Route | Who | What |
|-|-|-|
| `POST /join`, `POST /login` | anyone | Takes `name` and `password`, and returns a bearer `token` |
| `GET /me`, `POST /logout`, `PUT /me/password` | members | The last takes `old_password` and `new_password` |
| `PUT /members/:id/post`, `GET /staff` | registrar | `role` is `student`, `dean`, `registrar`, or `faculty` with a `department` |
| `PUT /courses/:code`, `PUT /programs/:code` | registrar | Adds or replaces one. A program may have `electives`, with a `minimum_grade` and `up_to` |
| `GET /courses`, `/programs`, `/precedents`, or one by its code or id | members | |
| `POST /precedents` | the department | Takes a `combination`, a `verdict` (`equivalent` or `not_equivalent`), `first_year`, `last_year` and `minimum_grade` |
| `POST /precedents/:id/retire` | the department | Stops it applying to open cases |
| `PUT /cases/:student` | registrar | Opens a case, or corrects its `program` and `transcript` |
| `GET /cases?stage=open` or `posted` | registrar, dean | |
| `GET /cases/:student`, and its `/history` | the student, registrar, dean, and faculty with a match in it | A case shows its `matches`, its `credit` so far and a `version`. Faculty see only their department's part |
| `GET /cases/:student/statement` | the student, registrar, dean | |
| `POST /cases/:student/actions` | see below | Takes a `combination`, an `action` and a `note`. A department's decision may add a `precedent` |
| `POST /cases/:student/electives` | see below | Takes an old course's `institution` and `code`, an `action` and a `note` |
| `GET /departments/:code/questions` | the department, registrar, dean | Most useful first |
| `GET /appeals` | dean, registrar | |
| `POST /cases/:student/statement` | registrar | Waits for appeals, and for questions unless `drop_open_questions` is true |

| Action | Who | From | To |
|-|-|-|-|
| `refer` | student or registrar | not in the case | `asked` |
| `request_syllabus` | the department | `asked` | `needs_syllabus` |
| `send_syllabus`, with its text as the note | student or registrar | `needs_syllabus` | `asked` |
| `approve`, `refuse` | the department | `asked` or `needs_syllabus` | `approved`, `refused` |
| `reconsider` | the department | `refused` | `approved` |
| `revoke`, with a note | the department | `approved` | `refused` |
| `appeal`, with a note | student or registrar | `refused` | `appealed` |
| `grant`, `deny` | dean | `appealed` | `granted`, `denied` |

A match that would replace an award is suggested too, if it would add credits toward the degree once that
award's are taken off. So approving a lab leaves open the question about its lecture.

A program's `electives` turn what the awards leave into elective credit. A case's `credit` has that total
in `elective`, and in `courses` it has a line for each old course, with what's `in_award`, `elective` and
`lost`, and the `reason` for any loss. These actions keep a course from being elective credit:

| Action on an old course | Who | From | To |
|-|-|-|-|
| `withhold`, with a note | registrar | no status | `withheld` |
| `restore` | registrar | `withheld` | no status |
| `appeal`, with a note | student or registrar | `withheld` | `appealed` |
| `grant`, `deny` | dean | `appealed` | `granted`, `denied` |

Their history entries and appeals have a `course` in place of a `combination`.

If two fits count and award as much, the student gets the one that spends more credits from grades that are
too low for electives. But a larger award comes first, and that can cost some elective credit. Say that a 4-credit A and a 3-credit C- are both accepted for one 5-credit course, and
electives need a C. The fit awards the A, and the C- is lost, for a total of 4. Awarding the C- would have
left the A as elective credit, for a total of 7.

A dean can't decide an appeal against their own refusal, whether that was an action, a precedent or a
withholding. The appeal waits for another dean, so a college with one dean then has to appoint a second.

An action or a posting may also send the `version` of the case that its sender read. If they'd now be
shown anything different, it gets 409 `case_changed`, and nothing is saved.

Following a queue's `next` to the end shows each question or appeal exactly once, if it stayed there with
the same status and priority. One that arrives or changes meanwhile may be missed or repeated, so start
again from the top to see those.

An action is about one student. To make a precedent of its decision too, the department adds years and a
grade, as in `"precedent":{"first_year":2022,"last_year":2025,"minimum_grade":"C"}`. The verdict is
`equivalent` for `approve` or `reconsider`, and `not_equivalent` for `refuse` or `revoke`. The reply then
has the new id in `precedent`. Both are saved, or neither is. Only the department makes precedents, so a
dean's `grant` or `deny` that has one gets 403. Any other action that has one gets 400.

Codes are capital letters, digits and hyphens. Grades are `A+` to `D-`, `P` and `F`. Lists take
`limit` and `from`, which is the last page's `next`. An error is `{"error": code, "message": text}`.
A write that repeats an `Idempotency-Key` header gets the first reply. [NOTES.md](NOTES.md) has the
finer rules and the limits.

## What's proved, and what isn't

The proofs trust sign-in and the store's own code. Those about saving cover every route and job, but
not data that was saved before them. The store also checks those rules at each write, and refuses one
that breaks them.

**Credit.** This is proved of the credit that's worked out for an open case, and of each statement
that's posted:

- Each award is for courses that the student passed, and earns the lesser of what they earned and what
  the new course is worth. The awards and the electives never add up to more than the student earned, and
  a requirement counts no more than the awards that go to it.
- No old course is in two awards, and no new course is awarded twice. Those two are checked on every
  call: if the search chose a course twice, the request would fail. That it never does is only tested.
- A suggestion gets no award until it's approved. An award was either approved or granted for that
  student, or cites a precedent that accepts its combination. That precedent is in force, the student's
  courses are within its years and have its minimum grade, no newer one applies, and the student has no
  ruling or appeal of their own that outranks it.
- Each credit that was earned is accounted for exactly once. Every old course has a line, whose
  `in_award`, `elective` and `lost` add up to what it earned. The lines add up to the awards and to the
  elective total, and only a course that's in an award has anything `in_award`.
- No elective credit is given for a course that's withheld or below the minimum grade, none under a
  program without `electives`, and none that takes `awarded` past `up_to`.
- Every loss has a reason, which is the first that's true. A course is `over_limit` only once `awarded`
  has reached `up_to`.

These are only tested:

- What's accepted gets awarded, and counts only toward a requirement that lists its course.
- Grades compare in the right order, and a later precedent counts as newer.
- Awards draw on their courses, and electives are given, in the order that NOTES.md says.
- A line shows the right `status`, and withholding and `up_to` change no award.
- A statement from before there was elective credit reads as it did.
- The fit is the best one when `is_best_fit` is true.

A case gets `is_best_fit` false if its search runs out, as it can when requirements overlap, even at 20 courses,
or when many matches compete for the same courses. The student may then get much less than the best fit would
give. A review measured up to 6 credits less at 40 courses, 14 at 60 and 29 at 100, with no requirements
overlapping.

**Who decides.** This is proved of whatever is saved:

- Only a course's department approves it, refuses it or asks for a syllabus. Only a dean decides an
  appeal, and nobody can reverse that decision.
- Only a registrar withholds or restores a course, and never their own. Only the student or a registrar
  appeals that.
- A ruling, a withholding, an appeal or a dean's decision is set aside when a registrar removes one of
  its old courses, or changes its credits, year, grade or set of topics, and only then. A new title doesn't
  count, and nor do the topics' order and repeats. That their case and the spaces at their ends don't is only
  tested.
- Nobody decides an appeal if that student's history has them refusing or revoking its combination or
  withholding its course, or if they wrote a precedent that refuses it for the student's years and
  grades, even a retired one. That covers refusals that were saved before the rule. That the history has
  every refusal and withholding, and that an entry or a precedent names its real author, is only tested.
- No statement is posted while an appeal waits, about a combination or a course.
- Nobody rules on their own case, changes their own transcript, posts their own statement, or makes or
  retires a precedent that applies to their own open case.
- Only the faculty of the new course's department add or retire a precedent, so no exception becomes one
  by itself. A precedent is never reworded.
- Only a registrar opens or corrects a case, posts a statement, or changes the catalog, a program or a
  post. The operator can add a registrar too, at any start.
- A case never changes once its statement is posted, history is never rewritten, and no course, program,
  case or precedent is removed.

That the right person's request is accepted is only tested. So is that it does what it asked, such as
that `approve` saves an approval and not a refusal.

**A precedent with a decision.** It's proved that an action that succeeds saves the status that it replies
with, and adds the precedent that it asked for and no other. The precedent has the action's combination and
verdict, and the years and grade that were sent. An action that asks for none changes no precedent, and a
dean's decision that asks for one is refused. The rules above cover these precedents too.

It's only tested that a refused request saves nothing, that a crash keeps both the decision and its
precedent or neither, that the route passes on what was sent, and that the precedent is then listed.

**Who sees what.** It's proved that:

- A saved case is opened only for its student, a registrar, a dean, or faculty with a match in it. Anyone
  else is refused just as they would be if there were no such case.
- The part of someone else's case that's worked out for faculty has just their department's matches, no
  old course that isn't in one of them, and no credit. Its history has only entries about those matches,
  and its statement is refused. Everyone else who may open a case gets all of its courses, matches and
  credit.
- When a department's action is refused for its courses or their status, the refusal is always the same,
  so it doesn't say whether the student passed them.
- A department's queue is opened only for its faculty, a registrar or a dean, and the appeals only for a
  registrar or a dean. Updating the queues never gives a question to another department than its match's,
  or an appeal to anyone but the deans. In an open case, a match has the department of its new course.

It's only tested that the routes pass on the real caller and send faculty only their part, that an id, a
version or the list of cases gives nothing away, and that the history's pages are full and miss nothing.

**Versions.** It's proved that the check before a decision passes exactly when the case is open, and any
version that it's given is that of what the sender would be shown now. That each action and posting gives
it the version that was sent is only tested. So is that a version, which is a SHA-256 hash, changes exactly
when the rest of the reply does.

**Suggestions.** It's proved that the choice among the candidates puts an old course in at most three
suggestions, and a new one in at most four. A candidate is left out only if suggestions that are at least as
useful have filled one of those limits. The proof relies on a few checks that run on every call, and that
fail the request if they don't hold. Comparing topics, finding and scoring the candidates, reckoning what one
would add in place of an award, leaving out what's already in the case, breaking ties and adding the chosen
ones to the case are only tested.

**Queues.** That every question and appeal reaches its queue, in the right order, is only tested. So is
that its pages show what waits unchanged exactly once, and depend on nothing but that department's questions.
A queue can lag for a moment, as NOTES.md says.

Recovery from crashes and disk faults is only tested.
