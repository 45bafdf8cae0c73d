# Transfer Credit Decisions

An HTTP service that decides what a transfer student's courses are worth at their new college. It
applies the departments' precedents, compares topic lists for the other courses, and queues the most
useful matches for faculty first. A dean hears appeals. The accepted combinations are fitted to the
degree's requirements, and the registrar posts the result as a final statement.

## Running it

    stet build
    REGISTRAR_NAME=rita REGISTRAR_PASSWORD='a long password' tmp/main

Those two settings add the first registrar. It listens on `HOST` and `PORT` (127.0.0.1:8080), and
saves its data in the folder `DATA` (data/). To serve it under a host name, list that in `HOSTS`.

In another shell, this takes two old courses through to one new one:

```sh
url=http://127.0.0.1:8080
enter() { curl -s $url/$1 --json "{\"name\":\"$2\",\"password\":\"a long password\"}"; }
field() { sed "s/.*\"$1\":\"\([^\"]*\)\".*/\1/"; }
call() { curl -s -X $2 $url$3 -H "Authorization: Bearer $1" ${4:+--json "$4"}; echo; }

rita=$(enter login rita | field token)
max=$(enter join max | field token)
ann=$(enter join ann | field token)
case=/cases/$(call $ann GET /me | field id)

call $rita PUT /members/$(call $max GET /me | field id)/post '{"role":"faculty","department":"MATH"}'
call $rita PUT /courses/MATH-110 '{"title":"Calculus","department":"MATH","credits":5,
  "topics":["limits","derivatives","integrals"]}'
call $rita PUT /programs/BSC '{"title":"Science",
  "requirements":[{"name":"Calculus","credits":5,"courses":["MATH-110"]}]}'
call $rita PUT $case '{"program":"BSC","transcript":[
  {"institution":"STATE","code":"M1","title":"Calculus I","credits":3,"year":2024,"grade":"B",
   "topics":["limits","derivatives"]},
  {"institution":"STATE","code":"M2","title":"Calculus II","credits":3,"year":2025,"grade":"A-",
   "topics":["integrals"]}]}'

call $max GET /departments/MATH/questions
call $max POST $case/actions '{"action":"approve",
  "combination":{"institution":"STATE","courses":["M1","M2"],"target":"MATH-110"}}'
call $rita POST $case/statement '{}'
```

## Routes

Anyone may join, and is a student until a registrar gives them a post. A case is found by its
student's id, which they get from `GET /me`.

| Route | Who | What |
|-|-|-|
| `POST /join`, `POST /login` | anyone | Takes `name` and `password`, and returns a bearer `token` |
| `GET /me`, `POST /logout`, `PUT /me/password` | members | The last takes `old_password` and `new_password` |
| `PUT /members/:id/post`, `GET /staff` | registrar | `role` is `student`, `dean`, `registrar`, or `faculty` with a `department` |
| `PUT /courses/:code`, `PUT /programs/:code` | registrar | Adds or replaces one |
| `GET /courses`, `/programs`, `/precedents`, or one by its code or id | members | |
| `POST /precedents` | the department | Takes a `combination`, a `verdict` (`equivalent` or `not_equivalent`), `first_year`, `last_year` and `minimum_grade` |
| `POST /precedents/:id/retire` | the department | Stops it applying to open cases |
| `PUT /cases/:student` | registrar | Opens a case, or corrects its `program` and `transcript` |
| `GET /cases?stage=open` or `posted` | registrar, dean | |
| `GET /cases/:student`, and its `/history` and `/statement` | the student, registrar, dean, and faculty with a match in it | A case shows its `matches`, and its `credit` so far |
| `POST /cases/:student/actions` | see below | Takes a `combination`, an `action` and a `note` |
| `GET /departments/:code/questions` | the department, registrar, dean | Most useful first |
| `GET /appeals` | dean, registrar | |
| `POST /cases/:student/statement` | registrar | Waits for appeals, and for questions unless `drop_open_questions` is true |

| Action | Who | From | To |
|-|-|-|-|
| `refer` | student or registrar | not in the case | `asked` |
| `request_syllabus` | the department | `asked` | `needs_syllabus` |
| `send_syllabus`, with its text as the note | student or registrar | `needs_syllabus` | `asked` |
| `approve`, `refuse` | the department | `asked` or `needs_syllabus` | `approved`, `refused` |
| `reconsider` | the department | `refused` | `approved` |
| `revoke`, with a note | the department | `approved` | `refused` |
| `appeal`, with a note | student or registrar | `refused` | `appealed` |
| `grant`, `deny` | dean | `appealed` | `granted`, `denied` |

An action is about one student. To make a precedent of it, the department sends the same combination
to `POST /precedents`, with its years and grade.

Codes are capital letters, digits and hyphens. Grades are `A+` to `D-`, `P` and `F`. Lists take
`limit` and `from`, which is the last page's `next`. An error is `{"error": code, "message": text}`.
A write that repeats an `Idempotency-Key` header gets the first reply. [NOTES.md](NOTES.md) has the
finer rules and the limits.

## What's proved, and what isn't

Proved:

- The credit that's worked out for a case never has an old course in two awards, and its awards never
  add up to more than the student earned. Part of that is checked on every call: if the search chose
  a course twice, the request would fail.
- A suggestion earns nothing until it's approved: each award in an open case was either approved or
  granted for that student, or cites a precedent. That the cited precedent accepts it is tested, and
  checked when the statement is posted.
- The test of whether a precedent applies passes exactly when it's in force, and the student passed
  each of its courses within its years and with its minimum grade. The order of the grades, finding
  the precedents and choosing the newest are only tested.
- No route or job adds or retires a precedent unless it's acting for the faculty of the new course's
  department. So no exception becomes one by itself. A precedent is never reworded.
- A stored case never changes once its statement is posted.
- In the table of actions, nothing that's the student's to do accepts a combination, a refusal can be
  appealed, only a dean's action ends an appeal, and no action follows the dean's.
- A member who has no post can't read another student's saved case. Which staff may, and what the
  queues show to whom, are only tested.

Checked at every write, which is refused if it breaks one:

- Each award in a posted statement rests on a ruling for that student, or on a precedent that applies.
- Rulings come only from the department, and appeals are decided only by a dean, and never on their
  own case. Only a registrar changes a transcript, the catalog or a post. History isn't rewritten.

Only tested: that the fit is the best one (against trying every choice, on small cases), that only the
two limits leave a candidate out of the suggestions (against ranking every candidate, on small cases),
the topic comparison, the order of the queues and their catching up, and recovery from crashes and disk
faults.
