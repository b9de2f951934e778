# Who Goes to Regionals

A school district's qualifying list for a math contest. A coordinator pastes in the finishing order,
the number of regional places and the most that one school may send. Each school's best finisher is
offered a place first, and the rest go by rank. Coaches accept or decline for their own students, a
declined place moves down the list at once, and each coach is told why a student is still waiting.
Offers have deadlines, coaches get email, and every change is kept in a history.

NOTES.md has the rules, and the questions that the brief left open.

## Starting it
It needs Stet, and Node 22.15 or later.

    ADMIN_EMAIL=you@example.com ADMIN_PASSWORD=a-long-password stet run --watch

Open http://127.0.0.1:8081 and sign in as that admin, who is also a coordinator. Start a contest,
paste its results, invite a coach for each school under Schools, and send the offers. `stet run`
prints each email, with its link. Admins give roles, and can demote or disable each other.

    stet prove --thorough
    stet test --thorough --scripts
    stet accept    # records the saved types, after they change

Start reading at share/places.stet, which decides who is offered a place, and share/qualifying.stet,
which applies answers and corrections. src/ is the server: state.stet has its data, rules.stet what
every change must obey, and access.stet who may see what. site/ is the page.

## What's proved
For every list:
- Offers and acceptances together never exceed the total or a school's limit, and no place is empty
  while an eligible student waits. A list is checked for this whenever it's made or loaded, and it's
  proved that an answer or a correction never fails that check.
- A free place goes to the first eligible student in line: schools' best finishers, and then the
  rest, both by rank. An answer takes no offer or accepted place from any other student.
- When a student is said to be waiting because their school is full, or the places have run out,
  that's so. The counts in the explanation, and its words, are only tested.

For every call that the server accepts:
- Only a coach of a student's school accepts or declines for them, and only an offer is accepted.
- An accepted place stays with its row in the results until that school's coach gives it up. A
  coordinator can still edit the row's name. That two names can't be swapped is only tested.
- A coach changes nothing about another school's students, except that one may get an offer.
- Only coordinators change the schools, their coaches, and a contest's results, limits or stage.
- A final list doesn't change until it's reopened, and no entry in the history is changed.

Just one function can read a saved student's name. It's proved to give the name only to a
coordinator, or to a coach of the school that it's filed under. Filing it there is only tested.

These proofs trust Stet's own store and sign-in.

## What's only tested
That each button reaches the right student and step, everything on the page, pasting, deadlines,
email, and what the history records. That no reply gives away a draft or another school's names is
tested by playing a scene twice and comparing the replies. Other scenes cover races, screens that
are behind, lost replies, crashes and restarts. test/largest_contest.py runs 1,000 students through
the built server.

## Stet's parts
The page uses the starter's look, extra/data_table, extra/sortable, icons, dialogs, menus, tabs and
toasts. It leaves out three that might have fitted:
- The data table's grid can't reorder rows, so the editor uses extra/sortable. That draws every row,
  so the editor is sluggish near the limit of 1,000 students.
- A combobox isn't needed for a district's few dozen schools, which fit a plain select.
- There are no uploads, since pasting works from any spreadsheet, and no file has to be kept.

## Putting it online
Stet's pages are experimental, and `stet doc KNOWN.pages` lists their known bugs.

For a hosting service, run `stet release --verify --target x86_64-linux-gnu` and then `stet deploy docker`, which adds a Dockerfile and out/backup. Ship everything in out/, and give it these settings. `stet doc DEPLOY BACKUPS` has the rest.
- HOST=0.0.0.0 serves other machines, and PORT is 8080 by default. HOSTS lists the names that people call it by, separated by commas, such as notes.example.com or a router's nas.lan or nas.fritz.box. The server refuses any other, apart from an address or a local name such as localhost.
- STET_BEHIND_PROXY=https says that a proxy in front of it handles TLS. With no proxy, as on a local network, set it to `none`. Passwords and cookies then travel unencrypted.
- DATA is the folder that it saves in, which has to be on a disk that lasts. After the first start, set DATA_THERE=1, so that it won't start empty if that disk is missing. Back it up with `out/backup --from FOLDER --to NEW_FOLDER`, and never with cp.
- ADMIN_EMAIL and ADMIN_PASSWORD add an admin. Use an address that's yours, since its mail can reset the password. If no admin can sign in, a new address adds another.
- SMTP is the mail relay's HOST:PORT, and SMTP_LOGIN is user:password@HOST if it needs a login. MAIL_FROM is the sender's address, and SITE_URL is where a mail's links lead.
