# Reviews

## 2027-01-09, at 19cf0ed

### What I tried
- About 130,000 random answers, early answers and corrections on the built server, of which it
  accepted 72,000, with kills and restarts. Each declined place went where a plain model said. No
  refusal was forgotten, no name reached another school, and nothing gave a 500.
- 150 random confirmations in Chromium, as a coach and as a coordinator who coaches. All came true.
- A visitor, a rival coach, repeated answers, and 18 answers at once. A correction, a fellow coach's
  answer and a restart while a confirmation was open.
- Two coordinators in the editor, lost replies, and a sign-out with unsaved changes.
- Odd pasted lines, names and titles. With 1,000 students in Chromium, typing took 0.1 s a letter,
  and nothing took more than a few seconds.

The cases below start with Ada and Ben of Lakeside, then Cam, Dev and Eli of Oak Ridge, and then Fay
of Lakeside. There are 3 places and 2 for a school, and the offers have gone to Ada, Ben and Cam.

### Bugs, worst first
None of them breaks a limit or takes an accepted place.

**1. A coach is given a false reason why their student was passed over.**
- Input: Ben declines, so Dev gets the offer, and Ben is put back in line. The coordinator then swaps
  Dev and Eli. Dev loses the offer, and Eli gets a new one, though Ben is ahead of him in line.
- Right answer: a true reason, since SPEC.md says that the app "tells each coach why a student was
  passed over". Ben was passed because a student who is back in line comes last for an offer that a
  correction moves.
- What it did: Ben's row says "1 student who is further back in line already had a place, and keeps
  it." Eli had no place when Ben went back in line, and had never had one. The history on the same
  screen shows him getting it afterwards. The real reason isn't given.

**2. A pasted numbered list with no-break spaces has its ranks saved as names, and its ties accepted.**
- Input: paste these lines and save, where `_` is a no-break space (U+00A0), as a list from a
  document or an email may have. Two of them and then a plain space give the same result.

      1._Ada, Lakeside
      2._Ben, Lakeside
      2._Cam, Oak Ridge

- Right answer: line 3 is refused, as it is with plain spaces. NOTES.md says that results in which
  two students share a rank are refused, and that the number in "1. Ada" is a rank and never a name.
- What it did: it saved three new students called "1. Ada", "2. Ben" and "2. Cam" in place of Ada,
  Ben and Cam, and made them the offers. The tie was broken by the order of the lines.

**3. The history says that a student was taken out of the results, though she's still in them.**
- Input: the coordinator changes the school in Fay's own row to Oak Ridge, and saves.
- Right answer: the history says that she changed schools, or at least that she's still listed.
  NOTES.md says "Changing the school in the student's own row counts as staying in the results."
- What it did: even for a coordinator, the entry's only line is "Fay (6th, Lakeside) was taken out of
  the results." She's still 6th, and waiting.

### For the owner to decide
I saw each of these happen. An owner could want them, so I don't count them as bugs.
1. **A typo in the number of places can move an offer for good.** Ben declines and is put back in
   line, and Dev has the offer. The coordinator saves 4 places by mistake, and then 3 again. Ben now
   has the offer and Dev has lost his, since Ben's brief offer made him an ordinary student.
2. **A space that's added or left out makes a different name,** though NOTES.md says that names which
   differ only in spacing are the same. share/setup.tests asks for this, so one of them should change.
   "J.P. Li" and "J. P. Li" of Lakeside each got an offer, and "OakRidge" was added beside "Oak
   Ridge". "DeShawn Li" declined, was removed, and was entered in a later save as "De Shawn Li". His
   refusal was forgotten, and he took Dev's offer.
3. **A coordinator can give up an accepted place, and the school isn't emailed.** They list
   themselves as Lakeside's coach and withdraw Ben, who had accepted. Dev gets the offer, and
   Lakeside's real coach gets no mail. They do get one if Ben's accepted row is renamed "Zed", which
   also hands his place to someone else.
4. **A coach's refusal can use their own early yes, with no warning or mail.** With 2 places, Ben has
   an early no and Dev an early yes. Oak Ridge's coach declines for Cam, and is told that the place
   goes to "a student (2nd, Lakeside)" and isn't reserved for the school. Dev has then accepted, which
   only the screen shows. The confirmation can't say so without giving away Ben's answer, but a mail
   could.
5. **Save can need three presses.** If another coordinator adds a student while the editor has
   unsaved changes, the first two presses both say "That wasn't saved". Nothing is lost.

## 2027-01-09, a second review, at 496596a
The code is the same as above, so that review's bugs are still there.

### What I tried
- About 110 random sessions in the editor in Chromium: adding, removing, retyping, pasting, moving
  rows by keyboard, reloading and going back. Only bug 1 showed. Moving a row by mouse or by touch
  works, and a double click on an answer or on Remove acts once.
- Unsaved changes that come back after another coordinator's save, in 18 pairings. No save undid the
  other's work.
- A mail relay that's down through a restart, and one full mailbox among good ones. The mail arrived
  later, and the full mailbox held up nobody else's. Odd titles and addresses were mailed too.
- A disk that refuses writes. The answer was refused, nothing changed, and saving then worked again.
- Data and queued mail from three earlier builds (ce297d6, 8397d3a and ebacacc). All of it opened, and
  a refusal from before the upgrade came back with its student.
- A rival's open page while an early answer was given. It got no traffic at all.
- The team's download, more shapes of pasted list, a phone's screen, inviting someone of a higher
  role, and joining with an invited address.

I couldn't try a backup, since this copy of Stet lacks the tool that `stet deploy docker` needs.

Unless they say otherwise, the cases start as those above do.

### Bugs, worst first
None of them breaks a limit, takes an accepted place or shows a name to another school.

**1. A student who is moved by keyboard is saved at their old rank, if their row is new or being edited.**
- Input: in the editor, press "Add a student", and enter Zoe of Oak Ridge. Go to her row's handle with
  Shift+Tab, and press Enter, Up six times, and Enter.
- Right answer: Zoe is dropped in 1st place, and nothing is saved until Save is pressed. That's what
  those keys do on any other row. Saving would then give her an offer.
- What it did: it drew her at the top and announced "Zoe is 1 of 7". The last Enter then saved the
  contest and left the editor, with Zoe 7th and waiting, and no warning.
- With Space in place of Enter, it announces that "Space drops it", but Space is typed into her name.
  She's still drawn at the top, numbered 7, and Save puts her last. A row whose pencil has been
  pressed can't be dropped by either key.

**2. A student who lost their turn takes someone's offer if they're left out and entered again.**
- Input: Ada and Ben of Lakeside, then Cam, Dev and Eli of Oak Ridge, and then Gia and Hal of
  Westbrook, with 5 places and 2 for a school. Send the offers. Ben declines, so Hal gets the offer.
  Ben is put back in line, and Dev declines, so Ben gets the place that Eli was next for. The
  coordinator pastes the results without Eli and saves, and then pastes the original ones and saves.
- Right answer: Hal keeps his offer and Eli waits, since the results are just as they were. NOTES.md
  says of someone like Eli that "no later correction gives that person another student's offer to
  make up for it", and that whoever is entered again under their name and school "is the same student".
- What it did: the second save took Hal's offer and gave it to Eli. The editor did say so first.

**3. The downloaded team isn't marked as UTF-8, so Excel will garble accented names.**
- Input: José Muñoz and 李明 accept, and the coordinator presses "Download the team".
- Right answer: a file whose names a spreadsheet shows as they were entered, since it goes to the
  regional organizers. `stet doc csv.Writer.for_people` says that without a byte-order mark "Excel
  shows non-ASCII letters incorrectly".
- What it did: the file has no such mark. Read as Windows-1252, the first name is "JosÃ© MuÃ±oz". I
  saw the file's bytes, and had no Excel to open it in.

**4. Other kinds of numbered list also have their ranks saved as names, and their ties accepted.**
This is a wider form of bug 2 above, and needs no odd character.
- Input: in a draft with 2 places, paste these lines and save. "2 Cam" and "2nd Cam" are read into
  the editor the same way.

      1) Ada, Lakeside
      2) Cam, Oak Ridge
      2) Dev, Oak Ridge

- Right answer: it's refused. NOTES.md says "Pasted results in which two students share a rank are
  refused."
- What it did: it saved students called "1) Ada", "2) Cam" and "2) Dev", and gave the last place to Cam
  by the order of the lines.

### For the owner to decide
I saw each of these happen. An owner could want them, so I don't count them as bugs.
1. **A click that's meant for "No, can't go" can accept a place.** When Ben declines, Dev's "Accept"
   appears over the lower part of that button on his coach's screen. A click there a moment later
   accepted, with no question. The coach can withdraw him.
2. **An offer can become overdue with no mail about it.** A coach who is invited after the offers are
   sent gets only "You're invited", which doesn't mention the offer that's waiting. News of an offer
   is also dropped for good if a mail setting such as SITE_URL is missing at the time, or if the relay
   refuses the address. Only the server's log shows either. No mail gives a deadline.
3. **The mail for a lost offer doesn't say that one was lost.** Lowering the places to 2 takes Ben's
   offer, and his coach reads only "Lakeside has 1 offer of a place at regionals to answer."
4. **The history doesn't show a change to who is next.** Swapping Dev and Eli, or adding a student
   ahead of both, reads only "edited the contest, which has 3 places and at most 2 from one school".
   It doesn't show the old order, so a mistaken paste can't be undone from it.
5. **A student who only kept an accepted place is said to have "Qualified by rank."** Ben accepts, and
   a correction makes him last. Every school sees "By rank" beside 6th, while 3rd, 4th and 5th wait.
6. **The editor's preview can be false when unsaved changes come back.** One coordinator removes Fay
   and leaves without saving, and another adds Zed of Oak Ridge in 2nd. Back in the editor, the first
   reads "Zed loses an offer. Cam gets an offer." Neither happens: Save is stopped once, and the
   preview is then right.
7. **A nickname stops a pasted list that uses commas.** `Ada "AJ" Li, Lakeside` gets "A quotation mark
   is out of place", though the same name is accepted from a spreadsheet.
