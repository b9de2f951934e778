# Reviews

## 2027-01-09, at 19cf0ed

### What I tried
- About 130,000 random answers, early answers and corrections on the built server, of which it
  accepted 72,000, with kills and restarts. Each declined place went where a plain model said. No
  refusal was forgotten, no name reached another school, and nothing gave a 500.
- 150 random confirmations in Chromium, as a coach and as a coordinator who coaches. All came true.
- A visitor, a rival coach, repeated answers, and 18 answers at once. A correction, a fellow coach's
  answer and a restart while a confirmation was open.
- Two coordinators in the editor, lost replies, and a sign-out with unsaved changes.
- Odd pasted lines, names and titles. With 1,000 students in Chromium, typing took 0.1 s a letter,
  and nothing took more than a few seconds.

The cases below start with Ada and Ben of Lakeside, then Cam, Dev and Eli of Oak Ridge, and then Fay
of Lakeside. There are 3 places and 2 for a school, and the offers have gone to Ada, Ben and Cam.

### Bugs, worst first
None of them breaks a limit or takes an accepted place.

**1. A coach is given a false reason why their student was passed over.**
- Input: Ben declines, so Dev gets the offer, and Ben is put back in line. The coordinator then swaps
  Dev and Eli. Dev loses the offer, and Eli gets a new one, though Ben is ahead of him in line.
- Right answer: a true reason, since SPEC.md says that the app "tells each coach why a student was
  passed over". Ben was passed because a student who is back in line comes last for an offer that a
  correction moves.
- What it did: Ben's row says "1 student who is further back in line already had a place, and keeps
  it." Eli had no place when Ben went back in line, and had never had one. The history on the same
  screen shows him getting it afterwards. The real reason isn't given.

**2. A pasted numbered list with no-break spaces has its ranks saved as names, and its ties accepted.**
- Input: paste these lines and save, where `_` is a no-break space (U+00A0), as a list from a
  document or an email may have. Two of them and then a plain space give the same result.

      1._Ada, Lakeside
      2._Ben, Lakeside
      2._Cam, Oak Ridge

- Right answer: line 3 is refused, as it is with plain spaces. NOTES.md says that results in which
  two students share a rank are refused, and that the number in "1. Ada" is a rank and never a name.
- What it did: it saved three new students called "1. Ada", "2. Ben" and "2. Cam" in place of Ada,
  Ben and Cam, and made them the offers. The tie was broken by the order of the lines.

**3. The history says that a student was taken out of the results, though she's still in them.**
- Input: the coordinator changes the school in Fay's own row to Oak Ridge, and saves.
- Right answer: the history says that she changed schools, or at least that she's still listed.
  NOTES.md says "Changing the school in the student's own row counts as staying in the results."
- What it did: even for a coordinator, the entry's only line is "Fay (6th, Lakeside) was taken out of
  the results." She's still 6th, and waiting.

### For the owner to decide
I saw each of these happen. An owner could want them, so I don't count them as bugs.
1. **A typo in the number of places can move an offer for good.** Ben declines and is put back in
   line, and Dev has the offer. The coordinator saves 4 places by mistake, and then 3 again. Ben now
   has the offer and Dev has lost his, since Ben's brief offer made him an ordinary student.
2. **A space that's added or left out makes a different name,** though NOTES.md says that names which
   differ only in spacing are the same. share/setup.tests asks for this, so one of them should change.
   "J.P. Li" and "J. P. Li" of Lakeside each got an offer, and "OakRidge" was added beside "Oak
   Ridge". "DeShawn Li" declined, was removed, and was entered in a later save as "De Shawn Li". His
   refusal was forgotten, and he took Dev's offer.
3. **A coordinator can give up an accepted place, and the school isn't emailed.** They list
   themselves as Lakeside's coach and withdraw Ben, who had accepted. Dev gets the offer, and
   Lakeside's real coach gets no mail. They do get one if Ben's accepted row is renamed "Zed", which
   also hands his place to someone else.
4. **A coach's refusal can use their own early yes, with no warning or mail.** With 2 places, Ben has
   an early no and Dev an early yes. Oak Ridge's coach declines for Cam, and is told that the place
   goes to "a student (2nd, Lakeside)" and isn't reserved for the school. Dev has then accepted, which
   only the screen shows. The confirmation can't say so without giving away Ben's answer, but a mail
   could.
5. **Save can need three presses.** If another coordinator adds a student while the editor has
   unsaved changes, the first two presses both say "That wasn't saved". Nothing is lost.
