# Notes

## Open questions about the brief
1. **A school's best finisher declines. Does the school keep the place?** No. The brief says that a
   declined place goes to the highest eligible student, so a school can end up sending nobody.
2. **There are more schools than places. Who gets a declined place?** The next school's best
   finisher, even if another school's second student finished higher. We read "offered a place
   first" as: nobody else is eligible while a school's best finisher is still waiting.
3. **What about ties?** The brief gives a finishing order, so the coordinator breaks ties before
   entering it. Pasted results in which two students share a rank are refused.
4. **What if a coach never answers?** Nobody may answer for them. Each offer has a due time, after
   which a coordinator may pass it on. It never lapses by itself.

## Rules that must always hold
The list
- Offers and acceptances together never exceed the number of places, or any school's limit.
- Each school's best finisher is offered a place first, and the rest go by rank.
- A declined place goes to the highest eligible student: the first in that order who is waiting, and
  whose school is under its limit.
- No place stays empty while an eligible student is waiting.
- An answer never takes an offer or an accepted place from any other student.
- Only a student's own coach can give up their accepted place. A coordinator's correction can't.
- Only a coach of a student's school can accept or decline for them, and only an offer can be
  accepted.
- A final list doesn't change until a coordinator reopens it.
- The history is never edited.

Who may see and do what
- **A visitor** can sign in or join, and sees nothing else.
- **Someone who has joined, and has no school yet,** sees only that they're waiting for one.
- **A coach** belongs to one school. They see the contests whose offers have been sent, with their
  own students' names. Of other schools' students they see the rank, the school and the status, and
  never the name. They answer for their own students.
- **A coordinator** sees everything. Only they add schools, say who coaches which, and enter,
  correct, send and finalize a contest's list. They can't answer for a student, unless they're also
  listed as a coach of that school.
- **An admin** is a coordinator who can also make other people coordinators or admins.
