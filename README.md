# Who Goes to Regionals

A school district's qualifying list for a math contest. A coordinator pastes in the finishing order,
the number of regional places and the most that one school may send. Each school's best finisher is
offered a place first, and the rest go by rank. Coaches accept or decline for their own students, a
declined place moves down the list at once, and each coach is told why a student is still waiting.
Offers have deadlines, coaches get email, and every change to a list is kept in a history.

A coach can answer early for a student who is waiting. That holds no place and is hidden from other
schools, and it's used as soon as a place is passed down to the student, but never by a correction.

Before a place is given up, the confirmation says where it will go. It follows the early answers that
its reader may see, and warns a coach whose school could be left with no place.

A refusal stays with the student's name and school, even if they're removed and entered again. The
app never guesses that two spellings are one person, so a different name in a later save is a new
student.

A pasted line may start with a rank, written like "2", "2.", "2)" or "2nd". The app doesn't guess at
other forms: a line with no such rank is refused if its name's first word has a digit, as in "T2 Ben".
To paste a student who really is called A17, give the line a rank.

NOTES.md has the rules.

## Starting it
It needs Stet, and Node 22.15 or later.

    ADMIN_EMAIL=you@example.com ADMIN_PASSWORD=a-long-password stet run --watch

Open http://127.0.0.1:8081 and sign in as that admin, who is also a coordinator. Start a contest,
paste its results, invite a coach for each school under Schools, and send the offers. `stet run`
prints each email, with its link. Admins give roles, and can demote or disable each other.

    stet prove --thorough
    stet test --thorough --scripts
    stet accept    # records the saved types, after they change

Start reading at share/places.stet, which decides who is offered a place, and share/qualifying.stet,
which applies answers and corrections. share/early_answers.stet says which early answers a freed
place meets, and share/forecasts.stet where a place would go. src/ is the server: state.stet has its
data, rules.stet what every change must obey, replay.stet what the history says of each student,
access.stet who may see what, and privacy.stet the proof that names and early answers stay hidden.
site/ is the page.

## What's proved
The *line* is the order in which places are offered: each school's best finisher, and then the rest,
both by rank. A waiting student is *eligible* if their school is under its limit. A *correction* is
a coordinator's edit to the results or the limits, and each student has a *row* in the results.

### Places and answers
- Offers and acceptances together never exceed the total or a school's limit, no place is empty
  while an eligible student waits, and no two students share an id. No answer or correction can
  break that, and a list is checked for it when it's loaded.
- An answer takes no offer or accepted place from any other student.
- Early answers leave the list just as if each had been given by hand when its offer came, however
  many a place meets. None is used unless a place would have been offered.
- If nothing changes in between, a place that's given up does what was forecast: it passes that many
  early noes, and then is offered to that student, is taken by them, or stays empty. An early answer
  that's hidden from the reader may settle that offer at once. The confirmation's words and warning
  are only tested, and so is that the page forecasts from the current list and all the early answers
  that its reader may see.
- If a coach is told that their school is full, or that every place is held, that's true. A student
  counts as waiting for a free place just when they're ahead of an offer that they could have had, or
  were found to be back in line. Finding those, and the rest of the explanation, is only tested.

### Corrections
A student who was put back in line, and has had no offer since, is *waiting for a free place*. The
only others who can be are those who *lost their turn*: they were already waiting ahead of an offer
that they could have had, or were when they left the results. It's only tested that they compete again
if a correction moves them up, or enters them again at a better rank or as their school's best.
- A correction keeps each offer that would be made again if the list were worked out afresh, without
  those who are waiting for a free place. That adding a last finisher from a school that's already
  listed moves no offer is only tested.
- If a correction ends the offer of a student whose row stays in the results, those who are waiting
  for a free place come last for its new offers. That's the only time that a new offer passes an
  eligible student who is ahead in line.
- A new order or limit is refused only if it would take away an accepted place. The editor's other
  refusals, such as of a name that's listed twice or of a respelled paste, are only tested.
- A student who had declined or been passed on when they left a school's results can't come back any
  other way under the name that they left with. It's only tested that such a save isn't refused,
  that their earlier names are guarded, and that someone who left while back in line, or having
  lost their turn, comes back still waiting for a free place.
- A row can't be given a name that a teammate's row has had, while either is in the results with an
  answer, even an early one. A student may still have back a name that they were the last to have,
  or that they left the results with.

The proofs so far are given some facts, and finding those is only tested: who has an early answer,
who has left and how, who has had an offer since being put back in line, and each student's earlier
names.

### Every change that the server saves
These also cover any mutation that's added later.
- Each new offer goes to the first eligible student in line. Only a correction that ends the offer
  of a student who stays in the results may pass anyone. It may pass only someone who was once put
  back in line, or who lost their turn. These rules can't read names, so they count as having lost
  their turn any row that's being added to a school which the history says someone left that way.
- Only a change to the order, a school or a limit sends a student with an offer back to waiting. It
  leaves all the offers in order, if they were in order and nobody who was once put back in line is
  waiting or being entered again, and nobody who lost their turn is being entered again.
- Only a coach of a student's school accepts or declines for them, by hand or with the early answer
  that's saved for them, and only an offer is accepted. A row that's being added to a school may
  already be declined or passed on, which is checked below.
- Only a coach of that school gives, changes or clears an early answer, and only while the student
  waits in an open list. Otherwise it ends just when the student answers an offer or leaves that
  school's results, or the list is made final.
- A waiting student's early answer is used only if they could have had a free place, and everyone
  ahead of them who could have had it has declined. A correction never uses one.
- An early answer is applied to an offer that's out only by a coordinator, once that's overdue, and
  a student who has one is never passed on.
- An accepted place stays with its row in the results until that school's coach gives it up. A
  coordinator can still give the row a quite different name.
- While a row stays at its school, only that school's coach puts its student back in line.
- A coach changes nothing about another school's students, except that they may get an offer, and
  have their early answer used on it.
- Every offer that's out has a deadline, which is the contest's number of days after it's made, and
  doesn't change while it stands. Only a coordinator passes an offer on, and not before then.
- Each student has a name, which is filed under their own school.
- Only coordinators change the schools, their coaches, and a contest's results, limits or stage.
- A list that has been sent is never deleted or made a draft again. It's made final only when no
  offer is waiting for an answer, and then it and its students' names don't change until it's
  reopened.
- Once a list is sent, the history says who made each change to it and when, and has each change to
  a student's name. No saved entry is changed. The rest of the history is only tested: what it says
  happened to each student, which name it shows for them, and its entries for early answers.

### What other schools can't see
- Just one function can read a student's saved name, or a former one. It gives the name only to a
  coordinator, or to a coach of the school that it's filed under.
- Anyone else is sent the same thing whatever that student is called now, and whatever unused early
  answer they have, if any. That covers the list of contests, a contest's screen, its history, and
  how an answer or an early answer is refused. It doesn't cover timing or email.

It's only tested that giving an early answer leaves no other trace, such as an entry in the history.
Renaming a student does leave one: every coach can see that the contest was edited.

### Where all the proofs stop
- A coach is whoever is listed as one at the time, and a coordinator can list themselves.
- Which names count as the same is only tested, and so is that no school or student is entered
  twice. A different spelling is a different name, even "DeShawn" and "De Shawn".
- The proofs trust Stet's own store and sign-in.
- They're about this build's changes. So when a new build starts, it checks that the saved offers
  have deadlines, the saved names are filed rightly, and each early answer is for a student who
  could still use it.

## What's checked as it runs
The server checks all the rules on a change before it saves it, and these five aren't proved as
well: a coach's school exists, a student's school exists, a school that's in use isn't removed, only
a coordinator can change another user's name, and a row is added as declined or passed on only if
the history shows that some student left its school that way.

## What's only tested
That each button reaches the right student and step, everything on the page, pasting, and email. That
the server accepts what it should, and uses each early answer when it should, is tested by playing
generated answers, early answers, corrections, waits and crashes on it and on a plain model. Drawn
corrections also test that no declined name gets back in line, and that a mistyped name can be put
right, and that leaving a waiting student out and putting them back moves no offer, unless they're
their school's best. Each sentence of a coach's reasons is compared with the model, and each kind of
keyboard move has to change just the order. That no reply gives away a draft or a former name, or an
early answer once other answers have followed it, is tested by playing a scene twice and comparing
the replies. Other scenes cover the editor's warning before it drops an early answer, cancelling a
confirmation, races, screens that are behind, lost replies, crashes and restarts.
test/largest_contest.py runs 1,000 students through the built server, and passes one place through
999 early answers.

## Stet's parts
The page uses the starter's look, extra/data_table, extra/sortable, icons, dialogs, menus, tabs and
toasts. It leaves out three that might have fitted:
- The data table's grid can't reorder rows, so the editor uses extra/sortable. That draws every row,
  so the editor is sluggish near the limit of 1,000 students.
- A combobox isn't needed for a district's few dozen schools, which fit a plain select.
- There are no uploads, since pasting works from any spreadsheet, and no file has to be kept.

## Putting it online
Stet's pages are experimental, and `stet doc KNOWN.pages` lists their known bugs. An earlier build
can't be relied on to open this one's data, so back up before you upgrade.

For a hosting service, run `stet release --verify --target x86_64-linux-gnu` and then `stet deploy docker`, which adds a Dockerfile and out/backup. Ship everything in out/, and give it these settings. `stet doc DEPLOY BACKUPS` has the rest.
- HOST=0.0.0.0 serves other machines, and PORT is 8080 by default. HOSTS lists the names that people call it by, separated by commas, such as notes.example.com or a router's nas.lan or nas.fritz.box. The server refuses any other, apart from an address or a local name such as localhost.
- STET_BEHIND_PROXY=https says that a proxy in front of it handles TLS. With no proxy, as on a local network, set it to `none`. Passwords and cookies then travel unencrypted.
- DATA is the folder that it saves in, which has to be on a disk that lasts. After the first start, set DATA_THERE=1, so that it won't start empty if that disk is missing. Back it up with `out/backup --from FOLDER --to NEW_FOLDER`, and never with cp.
- ADMIN_EMAIL and ADMIN_PASSWORD add an admin. Use an address that's yours, since its mail can reset the password. If no admin can sign in, a new address adds another.
- SMTP is the mail relay's HOST:PORT, and SMTP_LOGIN is user:password@HOST if it needs a login. MAIL_FROM is the sender's address, and SITE_URL is where a mail's links lead.
