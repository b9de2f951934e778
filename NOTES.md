# Notes

## Open questions about the brief
None.

## Rules that must always hold
Places and answers
- Offers and acceptances together never exceed the number of places, or any school's limit.
- Each school's best finisher is offered a place first, and the rest go by rank. That order is the
  *line*. A student is *eligible* if they're waiting, and their school is under its limit.
- A declined place goes to the first eligible student in line, and no place stays empty while there
  is one.
- Only a coach of a student's school can accept or decline for them, by hand or with an early
  answer, and only an offer can be accepted.
- An answer never takes an offer or an accepted place from any other student. Only a student's own
  coach can give up their accepted place, and a coordinator's correction can't.
- After a refusal, or an offer that's passed on, only that school's coach can put the student back
  in line under that name and school.
- A student who is put back in line takes nobody's offer, even in a correction made while they wait.
  A correction hands a listed student's offer to someone who is waiting for a free place only if no
  ordinary waiting student is eligible.
- Every offer that's out has a deadline, which doesn't change while the offer stands. Only a
  coordinator can pass an offer on, only once it's overdue, and never if it has an early answer.
- Only a coach of a student's school can give, change or clear their early answer, and only while
  the student is waiting in an open list.
- An early answer holds no place, and changes nobody's turn. It's used only on its own student's
  offer, just as their school last gave it, and never by a correction. The list ends up as if the
  coach had given it by hand at that moment.

Contests and their results
- A list that has been sent is never deleted, or made a draft again.
- A final list doesn't change, and nor do its names, until a coordinator reopens it.
- No two students in a contest share an id, and each one's name is filed under their own school.
- Pasted results in which two students share a rank are refused.
- Moving a row by keyboard never saves the contest or changes a name.
- The history is never edited. Once the offers are sent, it says who made each change to the list
  and when, and has each change to a student's name.

What people are told
- All that a coach is told about why their student is waiting is true.
- Unless something changes in between, all that a confirmation says turns out true. Opening one and
  cancelling it changes nothing, and emails nobody.
- Until it's used, an early answer makes no difference to anything that another school's coach sees.

Who may see and do what
- **A visitor** can sign in or join, and sees nothing else.
- **Someone who has joined, and has no school yet,** sees only that they're waiting for one.
- **A coach** belongs to one school. They see the contests whose offers have been sent, with their
  own students' names and early answers. Of other schools' students they see the rank, the school
  and the status, and never the name. They answer for their own students.
- **A coordinator** sees everything. Only they add schools, say who coaches which, and enter,
  correct, send and finalize a contest's list. They can apply a school's early answer to an overdue
  offer. They can't answer for a student unless they list themselves as that school's coach, which
  lets them do all that a coach can, under their own name.
- **An admin** is a coordinator who can also make other people coordinators or admins.

## Other rules that people will notice
### Offers and answers
- A school doesn't keep a place that its best finisher declines, so it can end up sending nobody.
  With more schools than places, it goes to the next school's best finisher, even if another
  school's second student finished higher.
- An offer is due a set number of days after it's made: 5, unless the contest says otherwise.
  Changing that number affects only later offers. An offer never lapses by itself, so a late answer
  counts until the offer is passed on, or its early answer is applied.
- A coach can withdraw a student who has accepted, which frees the place as a refusal does.
- A list can be made final only when no offer is waiting for an answer.

### Corrections
- Correcting the order, a student's school or a limit works out the unanswered offers afresh, so it
  can take an offer away. The editor shows that first. Answers stand, and so do the deadlines of the
  offers that remain.
- A correction is refused if it removes a student who has accepted, changes their school, or lowers
  a limit below what has been accepted.
- Changing the school in a student's own row counts as staying in the results, though the history
  shows it as being taken out. Pasting them at another school removes one student and adds another,
  since two schools may each have an Ada.
- The editor keeps unsaved changes, with students' names, in the coordinator's browser.

### Waiting for a free place
A coach can put a student who declined, or was passed on, *back in line*, at the same rank. A waiting
student has *lost their turn* if someone further back holds an offer that they could have had, as
when a student who is back in line gets the place that they were next for. Both kinds wait for a
free place.
- No correction takes another student's offer to make up for that. They get a place that's new, or
  that a removed student held, in their turn. But when a correction ends the offer of a student who
  stays in the results, they come last for all of its new offers. That's the only exception to the
  order of new offers.
- A student who is back in line waits that way until they've had a new offer. One who lost their
  turn competes again if a correction makes them their school's best finisher, or moves them ahead
  of someone who has had an offer.
- When someone further back holds a place that they could have had, their coach is told that they're
  waiting for a free place, and come last for an offer that a correction moves. Once all such places
  are accepted, the coach is told that instead, unless the list is open and the student is still
  back in line, and hasn't been entered again since.

### Being entered again
Once the offers are sent, someone who is entered again under the name and school that they left with
is the same student. Under another name, or at another school, they start afresh.
- They come back declined, passed on or back in line, if that's how they left.
- If the history records that they had lost their turn, they come back waiting for a free place,
  unless it's at a better rank than they left with, or as their school's best finisher. Any other
  waiting student competes.
- A student who is removed and typed in again in one save has never left. They keep their row, and
  so their offer and its deadline if it stands. If they have an answer, even an early one, the save
  is refused, and says to move the row.

### Guarded names
Editing a name keeps that student's status, even for a quite different name on an accepted row. So
an answer guards its student's names. Being passed on or put back in line counts as an answer, even
after a new offer. These saves are refused:
- One that gives a row a name that another row of its school has, or has had since the offers were
  sent, once either row has an answer, or an early answer that stands. A student can always have
  back a name that they were the last to have, even if they've been removed and entered again.
- One that types the name of a student with an answer over another row of their school, while
  they're out of its results. An earlier name of theirs, if they had it when they answered or since,
  can't be added either. They can be entered under the name that they left with, and then renamed.
- One that both removes a student who is declined, passed on or back in line, and adds a new name to
  their school, in a new row or one from another school. The coordinator can edit the student's own
  row, or save the removal first. Renaming a teammate, or entering someone again, doesn't add a new
  name, and moving the student's row to another school doesn't remove them.

### Early answers
- An early answer is "Yes, if offered" or "No, can't go". It's the school's, and stands if the coach
  who gave it leaves.
- When a refusal, a withdrawal or a passed-on offer brings a student a place, their early answer is
  used at once. A no moves the place on, through as many early answers as it meets. A student whose
  school is full is passed over, and keeps theirs.
- Once used, it's an ordinary answer. A student who is put back in line has no early answer.
- Giving, changing or clearing one isn't in the history. Once it's used, every coach can read there
  the offer, the answer, who gave it early, and when it was given and used.
- An offer that a correction makes is an ordinary one, with a deadline. An early answer stays beside
  it unused, and can't be changed or cleared. The coach's answer to the offer replaces it, and if
  the offer is taken back, the student waits with it as before.
- If that offer becomes overdue, a coordinator can apply the early answer, and the history names
  them and the coach. A no that's applied moves the place on as any refusal does.
- An early answer is dropped if its student is removed or moved to another school, and doesn't come
  back with them. That includes a paste that spells their name differently. The editor says so
  first, and a save that would drop one which the editor hadn't shown is refused.
- Making a list final clears its early answers, and nobody is emailed about that.
- While a list is open, coordinators see how many of each school's waiting students have none.

### Giving up a place
- The confirmation for a refusal, a withdrawal, passing an offer on or applying an early no says who
  will be offered the place, calling them what the history would, or that it will stay empty. It
  counts the early noes that the place will pass first, and says if an early yes will take it.
- It follows only the early answers that its reader may see. So a coach's stops at the first student
  from another school, and says that they'll be offered the place, even if an early answer will
  settle that offer at once. A coordinator's follows them all, even when they answer as a coach.
- A coach is warned if it's the only place that their school holds, offered or accepted, unless the
  confirmation names a teammate for it. A place that will stay empty gets the warning too.
- It gives the list as the server has it when the button is pressed, so it needs a connection. If the
  student has changed since the screen was drawn, or the list is final, the page says so instead.
  If a second such button is pressed before the first one's confirmation opens, only the second asks.
- It doesn't change while it's open. If another student is answered for meanwhile, confirming sends
  the place to whoever is next by then.

### Entering results
- A contest has up to 1,000 students, and two from one school can't have the same name.
- Two names are the same if they differ only in case, invisible characters, or the kind and number of
  spaces around their words. Adding or leaving out a space inside one makes another: "De Shawn" and
  "DeShawn" are different names.
- A pasted rank has a cell of its own, or any kind of space after it, and is never part of a name.
  Ranks have to go up, so the coordinator breaks ties first. In a line that has a tab, only tabs
  divide the cells.
- Pasted results can only be used once each of their schools is on the list.

### Schools and coaches
- Schools' names are unique. One that has a coach, or a student in any contest, can't be removed.
- A school may have several coaches. Disabling a coach's account takes them off their school, and
  they can't be given one until it's enabled.
- Inviting someone again before they've chosen a password moves them to the latest school.

### The history, email and the download
- The history calls each student by the name that they had at the time. It shows that name, or a
  change of name, only to someone who may see both the older name and the newer one.
- Every coach of a school in the contest is emailed when the offers are sent, and that email
  mentions early answers. After that, a coach is emailed when someone else's change, even a fellow
  coach's, gives their school an offer or takes one back, uses, applies or drops one of its early
  answers, or renames one of its students who has accepted or has an early answer.
- One change sends a coach one email, which says how many places early answers accepted and
  declined. No email names a student.
- The downloaded team is UTF-8, and begins with a byte-order mark.
