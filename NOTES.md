# Notes

## Open questions about the spec

- **What happens to credit that's left over?** A match earns the lesser of what its old courses
  earned and what the new course is worth, and it uses those old courses up. Nothing is carried over
  as elective credit, and one old course is never split between two new ones.
- **Which years does a precedent mean?** The calendar years in which the old courses were taken, and
  not the year of the transfer.
- **Is a refusal reused too?** Yes, if the department makes a precedent of it. It has years and a
  minimum grade like any other, and the student may appeal it.
- **Can a posted statement be corrected?** No. The spec calls it final, so a late transcript or a
  late appeal is refused. There's no deadline for appeals either: the registrar chooses when to post.

## Rules that must always hold

1. None of my old courses is spent twice.
2. I'm never awarded more credits than I earned.
3. A precedent applies to me only within its stated years and minimum grade.
4. An exception for one student never becomes a precedent without the department's approval.
5. Only the department rules on its courses, only a dean decides an appeal, and nobody judges their
   own case.
6. Once my statement is posted, it never changes.
7. No other student sees my case.
