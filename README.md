# Transfer Credit Decisions

This HTTP service decides what a transfer student's courses are worth at their new college. The registrar
enters the student's transcript. The service applies the departments' earlier rulings, and asks faculty
about the rest, with the most useful questions first. A dean hears appeals, and the registrar then posts a
final statement of the student's credit.

These words are used throughout:

- A **case** holds one student's degree program and transcript. The courses on that transcript are **old
  courses**, and those in this college's catalog are **new courses**.
- A **combination** is one to four old courses from one institution, offered in place of one new course.
- A **precedent** is a department's standing ruling on a combination. It accepts or refuses it for every
  student who took those courses within its years, with at least its minimum grade.
- A **match** is a combination in a case, with a status such as `asked` or `approved`. It comes from a
  precedent, from a person who refers it, or from the service, which **suggests** courses whose topics are
  alike. A match that its department has yet to decide is a **question**, and waits in that department's queue.
- An **award** is the credit that an accepted match earns. That's what its old courses earned, or what its
  new course is worth if that's less.
- The **fit** is the choice of which accepted matches become awards, and of the degree requirement that each
  counts toward. There's a choice to make because no course, old or new, can be in two awards.
- **Elective credit** is what a program may give for the credits that the awards leave over.

## Running it

    stet build
    REGISTRAR_NAME=rita REGISTRAR_PASSWORD='a long password' tmp/main

Those two settings add a registrar, unless that name has been used. The service listens on `HOST` and `PORT`
(127.0.0.1:8080), and saves its data in the folder `DATA` (data/). To serve it under a host name, list that
in `HOSTS`. It opens the data of earlier builds, but take a backup first, since they may not open what it writes.

This example takes Ann from her transcript to her statement. Run it in another shell, while the service has
no other data. First Rita, the registrar, appoints Max to the maths department, and enters one course, one
program and Ann's case:

```sh
url=http://127.0.0.1:8080
field() { sed "s/.*\"$1\":\"\([^\"]*\)\".*/\1/"; }
enter() { curl -s $url/$1 --json "{\"name\":\"$2\",\"password\":\"a long password\"}" | field token; }
get() { curl -s $url$2 -H "Authorization: Bearer $1"; echo; }
send() { curl -s -X $2 $url$3 -H "Authorization: Bearer $1" --json "$4"; echo; }

rita=$(enter login rita)
max=$(enter join max)
ann=$(enter join ann)
case=/cases/$(get $ann /me | field id)

send $rita PUT /members/$(get $max /me | field id)/post '{"role":"faculty","department":"MATH"}'
send $rita PUT /courses/MATH-110 '{"title":"Calculus","department":"MATH","credits":5,
  "topics":["limits","derivatives","integrals"]}'
send $rita PUT /programs/BSC '{"title":"Science",
  "requirements":[{"name":"Calculus","credits":5,"courses":["MATH-110"]}]}'
send $rita PUT $case '{"program":"BSC","transcript":[
  {"institution":"STATE","code":"M1","title":"Calculus I","credits":3,"year":2024,"grade":"B",
   "topics":["limits","derivatives"]},
  {"institution":"STATE","code":"M2","title":"Calculus II","credits":3,"year":2025,"grade":"A-",
   "topics":["integrals"]}]}'
```

The last reply is Ann's case. Its two `matches` are both `asked`, so its `credit` has `"earned":6.00` and
`"awarded":0.00`. Max now reads his department's queue:

```sh
get $max /departments/MATH/questions
```

M1 and M2 together come first, since they would add 5 `degree_credits` and have a `coverage` of 100 percent
of the topics. M1 alone would add 3. Max approves the pair, and Rita posts the statement:

```sh
send $max POST $case/actions '{"action":"approve",
  "combination":{"institution":"STATE","courses":["M1","M2"],"target":"MATH-110"}}'
send $rita POST $case/statement '{}'
```

The first reply has `"status":"approved"`. The statement has `"awarded":5.00`, in one award that meets the
Calculus requirement. Under `courses`, M2 has `"lost":1.00`, because this program gives no elective credit.

## Routes

Anyone may join, and is a student until a registrar gives them a post. A student has one case, which is
found by the id that they get from `GET /me`.

| Route | Who | What |
|-|-|-|
| `POST /join`, `POST /login` | anyone | Takes `name` and `password`, and returns a bearer `token` |
| `GET /me`, `POST /logout`, `PUT /me/password` | members | The last takes `old_password` and `new_password` |
| `PUT /members/:id/post`, `GET /staff` | registrar | `role` is `student`, `dean`, `registrar`, or `faculty` with a `department` |
| `PUT /courses/:code`, `PUT /programs/:code` | registrar | Adds or replaces one. A program may have `electives`, with a `minimum_grade` and `up_to` |
| `GET /courses`, `/programs`, `/precedents`, or one by its code or id | members | |
| `POST /precedents` | the department | Takes a `combination`, a `verdict` (`equivalent` or `not_equivalent`), `first_year`, `last_year` and `minimum_grade` |
| `POST /precedents/:id/retire` | the department | Stops it applying to open cases |
| `PUT /cases/:student` | registrar | Opens a case, or corrects its `program` and `transcript` |
| `GET /cases?stage=open` or `posted` | registrar, dean | |
| `GET /cases/:student`, and its `/history` | the student, registrar, dean, and faculty with a match in it | A case shows its `matches`, its `credit` so far and a `version`. Faculty see only their department's part |
| `GET /cases/:student/statement` | the student, registrar, dean | |
| `POST /cases/:student/actions` | see below | Takes a `combination`, an `action` and a `note`. A department's decision may add a `precedent` |
| `POST /cases/:student/electives` | see below | Takes an old course's `institution` and `code`, an `action` and a `note` |
| `GET /departments/:code/questions` | the department, registrar, dean | Most useful first |
| `GET /appeals` | dean, registrar | |
| `POST /cases/:student/statement` | registrar | Waits for appeals, and for questions unless `drop_open_questions` is true |

Codes are capital letters, digits and hyphens. Grades are `A+` to `D-`, `P` and `F`. Lists take `limit`, from
1 to 200, and `from`, which is the last page's `next`. An error is `{"error": code, "message": text}`. A write
that repeats an `Idempotency-Key` header isn't done again, and usually gets the first reply.
[NOTES.md](NOTES.md) has the finer rules and the limits on sizes.

### Deciding a match

Each action takes a match from one status to another:

| Action | Who | From | To |
|-|-|-|-|
| `refer` | student or registrar | not in the case | `asked` |
| `request_syllabus` | the department | `asked` | `needs_syllabus` |
| `send_syllabus`, with its text as the note | student or registrar | `needs_syllabus` | `asked` |
| `approve`, `refuse` | the department | `asked` or `needs_syllabus` | `approved`, `refused` |
| `reconsider` | the department | `refused` | `approved` |
| `revoke`, with a note | the department | `approved` | `refused` |
| `appeal`, with a note | student or registrar | `refused` | `appealed` |
| `grant`, `deny` | dean | `appealed` | `granted`, `denied` |

An action is about one student. To make a precedent of its decision too, the department adds years and a
grade, as in `"precedent":{"first_year":2022,"last_year":2025,"minimum_grade":"C"}`. The verdict is
`equivalent` for `approve` or `reconsider`, and `not_equivalent` for `refuse` or `revoke`. The reply then
has the new id in `precedent`. Only the department makes precedents, so a dean's `grant` or `deny` that has
one gets 403. Any other action that has one gets 400.

An action or a posting may also send the `version` of the case that its sender read. If they'd now be
shown anything different, it gets 409 `case_changed`, and nothing is saved.

A dean can't decide an appeal against their own refusal or withholding. The appeal waits for another dean,
and holds up the statement, so a college with one dean then has to appoint a second.

### Elective credit

A program's `electives` turn what the awards leave into elective credit. A case's `credit` has that total
in `elective`, and in `courses` it has a line for each old course, with what's `in_award`, `elective` and
`lost`, and the `reason` for any loss. A registrar can **withhold** a course, which keeps it from being elective
credit:

| Action on an old course | Who | From | To |
|-|-|-|-|
| `withhold`, with a note | registrar | no status | `withheld` |
| `restore` | registrar | `withheld` | no status |
| `appeal`, with a note | student or registrar | `withheld` | `appealed` |
| `grant`, `deny` | dean | `appealed` | `granted`, `denied` |

Their history entries and appeals have a `course` in place of a `combination`.

## What it doesn't do

- A forgotten password can't be reset. No route does it, and a new `REGISTRAR_PASSWORD` is ignored.
- A correction, which is a `PUT` to a case that's already open, takes no `version`. If two registrars work
  from the same copy, the second one's replaces the first one's.
- A repeated `Idempotency-Key` can get 409 `already_done` in place of the first reply. That happens if the
  reply was over 1 MB, or if the sender's post has been saved since.
- The search for the best fit can run out, as when requirements overlap, even at 20 courses, or when many
  matches compete for the same courses. The case then has `is_best_fit` false, and can still be posted, though
  the student may get much less than the best fit would give. With no requirements overlapping, we measured
  up to 6 credits less at 40 courses, 14 at 60 and 29 at 100.
- The fit prefers a larger award even if that costs elective credit. Say that a 4-credit A and a 3-credit C-
  are both accepted for one 5-credit course, and electives need a C. The fit awards the A, and the C- is lost,
  for a total of 4. Awarding the C- would have left the A as elective credit, for a total of 7.
- A queue's pages may miss or repeat a row that arrives, or changes its status or priority, while you're
  following `next`. Start again from the top to see those.

## What's proved, and what's only tested

`stet prove` checks the proofs, and `stet test --scripts` runs the tests. The proofs trust sign-in and the
store's own code. Those about what's saved cover every route and job, but not data that was saved before them.

These are proved:

- **Credit.** In an open case and in each statement that's posted, an award is for passed courses, and has
  the right amount. It rests on a decision for that student, or on the newest precedent in force that covers
  their years and grades, if no ruling or appeal of theirs outranks it. Each credit that they earned is in an
  award, is elective credit or is lost for a true reason, so they never get more than they earned. Elective
  credit keeps to the program's grade and limit, and to any withholding.
- **Who decides.** Only a course's department rules on it, or makes or retires its precedents. Only a
  registrar withholds a course, enters a transcript, posts a statement, or changes the catalog, a program
  or a post, though the operator can add a registrar. Only a dean decides an appeal, and never one against
  a refusal or a withholding that the history or a precedent has as theirs. Nobody rules on their own case.
- **What lasts.** A decision is set aside exactly when a correction removes one of its old courses, or changes
  that course's credits, year, grade or set of topics. Nobody reverses a dean's decision. No statement is
  posted while an appeal waits, a posted case never changes, and no history or precedent is rewritten. No
  course, program, case or precedent is removed.
- **Actions.** An action on a match that succeeds saves the status that it replies with, and adds just the
  precedent that it asked for. The check of a `version` passes only if it's that of what the sender would be
  shown now.
- **Who sees what.** A case is opened only for its student, a registrar, a dean, or faculty with a match in
  it, and anyone else is refused as if there were none. The part of someone else's case that's worked out for
  faculty has only their department's matches, with those matches' old courses and history. A department's
  queue is opened only for its faculty, a registrar or a dean, and the appeals only for a registrar or a dean.
- **Suggestions.** The choice among the candidates puts an old course in at most three suggestions, and a new
  one in at most four. It leaves one out only if others that are at least as useful have filled a limit. This
  relies on a few checks that run on every call.

That no course is in two awards is checked on every call, and the request would fail if the search chose
one twice.

Everything else is only tested. In particular, it's only tested that:

- the right person's request is accepted and does what it asked, and a refused one saves nothing;
- the routes pass on the real caller and what they sent, send faculty only their part, and give nothing away
  by an id, a version or a list;
- the history has every action and names its real author, as a precedent does;
- grades compare in the right order, a later precedent counts as newer, and a topic's case and the spaces at
  its ends don't count;
- what's accepted gets awarded, counts only toward a requirement that lists it, and is the best fit when
  `is_best_fit` is true;
- the right candidates are found and scored, and every question and appeal reaches its queue, in order;
- a version, which is a hash, changes exactly when the rest of its reply does;
- old data reads as it did, and a crash or a disk fault loses nothing that was acknowledged, and never keeps
  a decision without its precedent.
