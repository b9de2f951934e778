# Who Goes to Regionals

This web app decides which students go on from a school district's math contest to the regional one.
A coordinator enters the finishing order, the number of places, and the most that one school may
send. Each school's best finisher is offered a place first, and the rest go by rank. Coaches accept
or decline for their own students, and a declined place moves on at once to the next student whose
school has room. Each coach is told why a student is still waiting.

Offers have deadlines, coaches get email, and every change is kept in a history. A coach can answer
early for a student who is still waiting, and a coordinator can correct the results after the offers
have gone out. NOTES.md has the rules in full.

## Trying it
You need Stet, and Node 22.15 or later. Start the app from this folder:

    ADMIN_EMAIL=you@example.com ADMIN_PASSWORD=a-long-password stet run

1. Open http://127.0.0.1:8080, and sign in with that address and password. You're now an admin, who
   is also a coordinator. Admins give out roles, and can demote or disable each other.
2. Press **New contest**. Call it Grade 8, give it 3 regional places and at most 2 from one school,
   and press **Enter the results**.
3. Press **Paste results**, and paste these lines:

       1. Ada, Lakeside
       2. Ben, Lakeside
       3. Cam, Oak Ridge
       4. Dev, Oak Ridge

4. Press **Add 2 new schools**, then **Use 4 students**, and then **Save**.
5. Press **Send offers**, and then **Send**. Ada, Ben and Cam have the offers, and Dev is waiting.
6. Open **Schools**, and press **Add a coach** under Lakeside. Enter Ann and ann@example.com, and
   press **Send invitation**. No mail is really sent, and the terminal prints her link instead.
7. Open that link in a private window, choose a password, and sign in as ann@example.com.
8. As Ann, open Grade 8 and press **Decline** beside Ben. The page says, "It will be offered to a
   student (4th, Oak Ridge)", since a coach doesn't see other schools' names. Press **Give it up**.
9. Back in your first window, open **Contests** and then Grade 8. Ben has declined, and Dev has the
   offer.

A pasted line may start with a rank, written like "2", "2.", "2)" or "2nd". The app doesn't guess at
other forms: a line with no such rank is refused if its name's first word has a digit, as in "T2 Ben".
To paste a student who really is called A17, give the line a rank.

## What's proved
Stet proves that these hold for every input. The first five cover every change that the server
saves, even one that's added later.
- Offers and acceptances together never exceed the total or a school's limit, and no place stays
  empty while a student whose school has room is waiting.
- Each new offer goes to the first waiting student, in the order above, whose school has room. The
  one exception is a correction that takes an offer from a student who stays in the results. That
  may pass someone who was once put back in line, or who may have lost their turn, as NOTES.md
  describes.
- An offer is accepted or declined only by a coach of the student's school, or with the early answer
  that such a coach gave. Only they can give up an accepted place, though a coordinator can still
  change that student's name.
- An offer's deadline doesn't change, and only a coordinator can pass the offer on, once it's overdue.
- The history is never edited, and says who made each change to a list that has been sent, and when.
- An answer never takes an offer or an accepted place from another student.
- When a freed place reaches a student with an early answer, the list ends up just as if their coach
  had answered then. A correction never uses an early answer.
- A student's present name and unused early answer make no difference to the contests, standings,
  history or error messages that another school's coach is sent when they read or answer. That
  doesn't cover email or timing, and it's only tested that answering early leaves no other trace.
- A listed student can't be given a teammate's name while either has an answer, unless it's their own
  name back. One who declined and was removed can't start afresh under the name and school that they
  left with. Reading those facts from the history is only tested, and so is which spellings count as
  the same name.
- If nothing changes in between, a place that's given up goes where the app forecast, though a
  hidden early answer may settle that offer at once. The confirmation's words are only tested.
- When the app finds that a student is waiting because their school or the list is full, that's true.
  The rest of what their coach is told is only tested.

The proofs trust Stet's own store and sign-in. A coach is whoever is listed as one at the time, and
a coordinator can list themselves.

## What's only tested
The page, pasting and email are only tested. So is what the history says happened to each student,
and who is still waiting for a free place after a correction. The proofs would also pass a server that
refused too much, so the tests play generated answers, corrections and crashes on the real server and
on a plain model of the rules, and compare the two. Other tests cover races, lost replies and
restarts, and a script runs 1,000 students through the built server.

A few more rules aren't proved, but are checked before every change is saved. A school that a coach
or a student belongs to has to exist, only a coordinator can rename another user, and a student can
only be added as declined or passed on if someone has left their school that way.

## Working on it
    stet run --watch    # serves the page at http://127.0.0.1:8081, and follows your edits
    stet prove --thorough
    stet test --thorough --scripts
    stet accept         # records the saved types, after they change

- share/ has the rules that both the server and the page use. Start with places.stet, which decides
  who is offered a place, and qualifying.stet, which changes a list. corrections.stet applies a
  coordinator's edits, name_guards.stet keeps each answer with its student's name, and
  free_place.stet says who has to wait for a free place. The longer proofs about corrections are in
  share/proofs/.
- src/ is the server. state.stet has its data, rules.stet says what every change must obey, and
  access.stet says who may see what. saving.stet saves each change to a contest, history.stet records
  it, and replay.stet reads back what a correction needs to know.
- site/ is the page.
- Tests are in the .tests files beside the code, and the plain model is src/plain_model.tests.

## Stet's parts
The page uses the starter's look, extra/data_table, extra/sortable, icons, dialogs, menus, tabs and
toasts. It leaves out three that might have fitted:
- The data table's grid can't reorder rows, so the editor uses extra/sortable. That draws every row,
  so the editor is sluggish near the limit of 1,000 students.
- A combobox isn't needed for a district's few dozen schools, which fit a plain select.
- There are no uploads, since pasting works from any spreadsheet, and no file has to be kept.

## Putting it online
Stet's pages are experimental, and `stet doc KNOWN.pages` lists their known bugs. An earlier build
can't be relied on to open this one's data, so back up before you upgrade.

For a hosting service, run `stet release --verify --target x86_64-linux-gnu` and then `stet deploy docker`, which adds a Dockerfile and out/backup. Ship everything in out/, and give it these settings. `stet doc DEPLOY BACKUPS` has the rest.
- HOST=0.0.0.0 serves other machines, and PORT is 8080 by default. HOSTS lists the names that people call it by, separated by commas, such as notes.example.com or a router's nas.lan or nas.fritz.box. The server refuses any other, apart from an address or a local name such as localhost.
- STET_BEHIND_PROXY=https says that a proxy in front of it handles TLS. With no proxy, as on a local network, set it to `none`. Passwords and cookies then travel unencrypted.
- DATA is the folder that it saves in, which has to be on a disk that lasts. After the first start, set DATA_THERE=1, so that it won't start empty if that disk is missing. Back it up with `out/backup --from FOLDER --to NEW_FOLDER`, and never with cp.
- ADMIN_EMAIL and ADMIN_PASSWORD add an admin. Use an address that's yours, since its mail can reset the password. If no admin can sign in, a new address adds another.
- SMTP is the mail relay's HOST:PORT, and SMTP_LOGIN is user:password@HOST if it needs a login. MAIL_FROM is the sender's address, and SITE_URL is where a mail's links lead.
