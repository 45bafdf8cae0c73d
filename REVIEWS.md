# Reviews

These have been fixed since: both bugs and item 3 of the first review, and items 1, 2 and 5 of the second. The
owner has settled item 7 of the first, and the 403 stays.

## 2027-01-09, of 8b02671

Two bugs, both in the pages of a department's queue. I found no wrong credit, and no way to act in
someone else's place.

### What I tried

All of it ran against the built server.

- 15,000 random steps on small cases, checked against a model written from README.md and NOTES.md: matches,
  suggestions, priorities, the best fit, electives, corrections, what faculty see, queues and restarts.
  They agreed throughout.
- Strangers and wrong roles, bad `precedent` fields, odd text, numbers and cursors, and repeated keys.
- Two professors and a posting at once, a kill among decisions with precedents, a restart while the queues
  catch up, a second server on the same data, a journal cut short, and data from the first release.
- 500 open cases, fits of 15 to 40 courses, and 100 old courses against up to 10,000 new ones.

### Bugs

**1. A professor who works through the queue a page at a time misses questions.**

- Input: MATH has CALC and CALC2 (topic "limits") and STAT (topic "means"), of 4 credits each, and Ann's
  program requires 12 credits of those. She took M1 ("limits") and M2 ("means"), of 4 credits each. Max reads
  `GET /departments/MATH/questions?limit=2`, which has M1 for CALC, M1 for CALC2, and a `next`. He approves
  M1 for CALC, and asks for the page `from` that `next`.
- Right answer: M2 for STAT, as he gets if he doesn't approve first. It was waiting all along, with the same
  priority, and he hasn't been shown it. README.md says that `next` leads to the following page.
- What it did: `{"items":[]}` with no `next`, so the queue looks finished. The question shows only if he starts
  again from the top. With 60 students, many tied priorities and the default page size, approving each
  page before reading the next missed 34 of 960 questions.

**2. A queue's cursor tells a department about a student's matches in other departments.**

- Input: the same, before any approval. ART has DRAW, and Ann also took A1, A2 and A3, which are in no MATH
  match. She refers each of them for DRAW in turn. After each, Max reads
  `GET /departments/MATH/questions?limit=1`.
- Right answer: the same reply each time, as his `version` of her case is. Faculty see only their department's
  part, and README.md said that the routes give nothing away by a count or an id.
- What it did: `next` changed each time. Decoded from base64, it ends in `a0`, and then `a1 01`, `a1 02` and
  `a1 03`. So Max can count her referrals to ART, and see when she makes one. It doesn't name the courses.

### For the owner to decide

I saw each of these. Most are written down or look deliberate, but each could hurt a user.

1. **An ordinary transcript can miss its best fit, and then be posted for good.** I drew 40 degrees with
   overlapping requirements at each size, and sent each transcript in six orders. `is_best_fit` was false for
   18 at 15 courses, and 38 at 20. Another order beat the first for 1 at 20 courses, 3 at 30 and 13 at 40.
   The widest gap in credits toward the degree was 60 against 61 at 20 courses, and 122 against 126 at 40.
2. **An approval can lower a student's total.** In README.md's example, the student has 7 credits with the C-
   approved, and 4 once the A is approved too. The student can't withdraw it.
3. **Any difference in a course sets its rulings aside, even the order of its topics.** Sending `["y","x"]` in
   place of `["x","y"]` removed a dean's grant and its award. That referral was then in no queue, and only the
   history told of it.
4. **A professor can read any passed course that they can name, in every open case.** An ART precedent for the
   year 1900 about a maths course put a student who hadn't spent that course in ART's queue, and showed her
   grade. A `not_equivalent` one showed a spent course too, given the student's id. The precedent is public.
5. **A student may get no chance to appeal.** A statement can be posted straight after a `revoke`, and the
   appeal then gets `posted`.
6. **Staff can gain in their own cases.** A registrar lowered their own program's `minimum_grade`, and went from
   0 credits to 3. A professor's precedent, made just before their case was opened, gave them an award.
7. **A dean can't add a `precedent`,** though the ticket says "whoever decides". It gets 403. This is still the
   open question in NOTES.md.
8. **A journal that's cut short after a crash opens without warning.** After a kill, I cut state.1 in half, and
   the server started with 5 of its 20 cases. After a clean stop, it refuses to start. That's the store's own
   behavior, and README.md mentions backups only for an upgrade.
9. **Open cases slow down catalog edits, even those that change nothing.** 1,000 edits took 0.6 s with no case, and
   26 to 30 s with 500 cases under overlapping requirements. With one case of 100 courses, each sharing half of
   its topics with 2,000 new ones, 200 edits took 55 s.
10. **The one-second limit can come sooner than NOTES.md says.** That 100-course case got 422 for a correction and
    a referral at 5,000 new courses, though not at 7,000 in another run. It could still be opened and posted.
11. **A repeated `Idempotency-Key` doesn't always get the first reply.** It gets 409 `already_done` if that reply
    was over 1 MB, or if the sender's post has been saved since, even unchanged. Nothing is done twice.

## 2027-01-09, second review, of e6b2d25

I found no new bug. The code hasn't changed since the review above, so its two bugs are still open.

### What I tried

All of it ran against the built server, and looks where that review didn't.

- Accounts: logging out, changing a password, both across a kill, other spellings of an id or a name, and the
  operator's registrar under a name that's taken, or after being dismissed.
- Faculty's history pages among 180 long entries that are hidden from them, cursors from another case or
  department, and a course that changes department under an open case and a posted one.
- Topics in other scripts, transcripts near 2 MB, and catalogs of 8,000 courses in five languages.
- About 300 fits of 15 to 100 courses that were built from a known best answer, and the order of approvals.
- Storage: a file that can't grow during decisions with precedents, full memory, a flipped bit, a linked
  folder, a folder replaced while in use, and going back to the build before electives. Also README.md's example.
- 4,000 open cases, one case that's too large beside an ordinary one, and a student who sends 200 requests at once.

### For the owner to decide

I saw each of these. Each follows a written rule, or has none against it, but could hurt a user. Worst first.

1. **A small award ends the questions about a larger one.** CHEM is a required course of 5 credits ("atoms",
   "bonds"). Ann took LEC (4 credits, both topics) and LAB (1 credit, "atoms"), so each of them and the pair are
   `asked`. Max approves LAB, and the other two questions vanish. Her statement then posts without
   `drop_open_questions`, with 1 credit of 5. If he made that a precedent, nobody is asked about the next
   student's pair. Referring the pair gets all 5, but nothing prompts anyone to.
2. **A course that's spent outside the degree is never suggested for a requirement.** A precedent accepts M1 for
   GEN, which no requirement lists. M1 also has every topic of the required CALC. Nobody is asked, and the
   statement posts with 0 of 4 credits toward the degree.
3. **A match that would finish the degree can rank as worth nothing, and go unasked.** One requirement is 3 credits
   of X or Y, and the next is 3 of X. X is awarded, and goes to the first. An old course that covers half of Y
   then has `degree_credits` 0, and three unrequired courses that it covers fully take its suggestions.
   Once it was referred and approved, both requirements were met.
4. **The fit can miss by more than README.md's "a few credits", and with no overlapping requirements.** I accepted
   each old course for its own new one, and in three random other matches. A third of the new courses were
   required. Of ten draws at each size, none fell short at 20 courses, 8 did at 40 (by up to 6 credits), and all did
   at 60 (up to 14) and at 100 (up to 29). `is_best_fit` was false, and the requirements were still met.
   For a fixed case, give O0 to O39 and N0 to N39 3, 4 and 5 credits in turn. Accept each O*i* for N*i*, N*i+1*,
   N*i+5* and N*i+13*, wrapping round, and make each of N0 to N9 a requirement. That awards 156, and retiring
   all but the first kind of precedent raises it to 159.
5. **Mending a typo can award what was revoked.** Max revoked a precedent's approval for Ann, and her course was
   withheld too, so she had 0 credits. A registrar corrected its title, and she had 4. No question reached MATH,
   and the statement posted. This is the other side of item 3 in the review above.
6. **A correction leaves no history unless it sets something aside, and can't name a `version`.** Changing an F to
   an A gave 4 credits and an empty history. When two registrars worked from one copy, the second's correction
   removed a course that the first had added, and its approval, with a 200.
7. **Appealing can leave a student worse off than not appealing.** A precedent refused Ann and Bob, and she
   appealed. The department then made a newer one that accepts both. Bob had 4 credits at once. Ann couldn't
   withdraw, `reconsider` got `wrong_status`, and the dean's `deny` left her with 0 for good.
8. **The order of a program's requirements decides which are met.** A and B (3 credits each) are awarded. With
   "12 credits of A, B, X or Y" listed before "3 of A" and "3 of B", none of the three is met. With it last, two are.
   The fit counts only credits, so both have `is_best_fit` true.
9. **The same course from two colleges is credited twice.** Both were accepted for CALC (4 credits). One was
   awarded and the other became elective credit, for a total of 8.
10. **One student can fill the top of a department's queue.** 200 referrals with no topic in common, each for a
    required course of 4 credits, all came before another student's full match for one of 3.
11. **A forgotten password can't be reset.** No route does it, and a new `REGISTRAR_PASSWORD` is ignored without a
    warning. A case can't move to a new account, so that student can no longer read it or its statement.
12. **A queue's "moment" grows with the college.** With 4,000 open cases of 25 courses, the queues took about 35 s to
    follow one catalog edit. Other writes weren't held up.
13. **A case that outgrows the time limit can't be corrected or posted.** Even cutting it to one course gets 422.
    That took 100 courses against a catalog of 40,000. Other students' queues still caught up.
