# Reviews

## 2027-01-09, of 80abacf

I read the rules and the views, and tried the page in test tabs and as built, in Chromium: odd pastes (quote marks, blank-looking cells, repeated headings, 3.000 hours), mistyped forms, notes with Undo, two tabs, full storage, cut and tampered files, double clicks, keys in dialogs, and printing to PDF with 122 courses. In 200 random verdicts, reopenings, pastes and Undos under a policy, the statement always added up and kept to the policy. With 72 past and 66 required courses, most of them sharing a topic, a verdict took 0.7 to 1.8 s. I saw no proved rule broken.

Each case starts from the untouched sample student. In a paste, ⇥ is a tab.

### Bugs, worst first

**1. Two ditto marks in a paste lose a row without warning, and can give a course the next row's grade.** Set the lowest grade for credit to C, grant MATH 142, and paste this on Transcript:

    code⇥title⇥grade
    MTH 251⇥Calculus⇥A
    MTH 252⇥"⇥F
    MTH 253⇥"⇥B

- **Right:** the paste is refused, as README.md says it is when the marks are in an unknown column. Or else MTH 252 gets its F and the grant lapses, leaving 8 terms and no hours, as happens with the titles written out.
- **Seen:** "Added no courses. Updated MTH 251 and MTH 252." MTH 252 is titled "F MTH 253" and **graded B**, and MTH 253 keeps its B+. The grant stands on a failed course, with 6 terms and 4 hours credited.

Each of these three-row pastes also ends in "Added 2 courses.", with the last course missing:

- On Transcript, with the marks under `grade`. HST 102's grade becomes "HST 103 History III 4 semester".

      code⇥title⇥hours⇥calendar⇥grade
      HST 101⇥History I⇥3⇥semester⇥A
      HST 102⇥History II⇥3⇥semester⇥"
      HST 103⇥History III⇥4⇥semester⇥"

- The same rows with commas for tabs, `term` for `grade` and Fall for A, after "Use the rest". The page asks only about leaving out "term", and no trace of HST 103 is kept.
- On Degree, with the marks under `area`. The degree has 126 hours, and should have 129.

      code⇥title⇥hours⇥area⇥prerequisites
      DS 497⇥Thesis I⇥3⇥Research⇥DS 491
      DS 498⇥Thesis II⇥3⇥"⇥DS 497
      DS 499⇥Thesis III⇥3⇥"⇥DS 497

**2. Undoing a corrected code takes a typed note off its question.** Type a note on MATH 142's question. On Transcript, correct MTH 253 to MTH 263, press Undo, and go back to Decide.

- **Right:** the note is there. README.md says that until a note has a verdict, Undo leaves it alone.
- **Seen:** the field is empty, and nothing says so. Redo brings the note back, but with the wrong code. Correcting MATH 142 to MATH 152 on Degree and undoing that empties it too.

**3. Undoing a verdict loses the note that was typed for it.** Type a note on MATH 142's question, press Refuse by mistake, press Undo, and then Grant.

- **Right:** Undo returns to the question as it was, with its note, as Reopen does. The grant then has the note.
- **Seen:** the field is empty after Undo. After Grant, Redo is off and the note is gone for good.

**4. A removed course's note is printed for a new course that takes its code.** Type "Portfolio seen" on ART 131's question, and remove ART 131. Paste `code,title,hours,calendar` with the rows `ART 131,Welding,3,quarter` and `HST 101,History,3,semester`. On HST 101's question, press "General credit for all 2 leftovers".

- **Right:** Welding's credit has no remark, since the note was about Drawing.
- **Seen:** the statement has "General credit, ART 131 (2), 2.00, Portfolio seen". The note was never shown with Welding before that.

### For the owner to decide

These follow README.md, or could be meant, but could hurt a student. I saw each one.

- **A better final grade doesn't bring a match back once its hours have general credit.** Paste the grade IP for WR 121, and set the lowest grade for a grant to C. Give WR 121's leftover hours general credit, and paste its final A. The page says only "Updated WR 121", and ENGL 101 isn't asked about, though WR 121 covers all of it. Should the page point out a verdict that's worth reopening?
- **With only the lowest grade for a grant set, a final F keeps its general credit.** Set that to B, give ART 131 general credit, and paste an F for it. Its 2 hours stay credited with no warning, and "Grades aren't being checked" no longer shows.
- **Another school's course with the same code takes over a grant.** Grant PHYS 151, and paste `code,title,hours,calendar,grade` with `PH 211,Public Health,3,semester,B`. The page says "Updated PH 211", and Mechanics stays granted, now from Public Health. Should a new title on a course that has verdicts be asked about?
- **Undo can end sooner than the page says.** Remove ART 131, and choose Maya Okafor in Students, though she's already open. Undo is off while the toast still says "Undo brings it back". Another tab's change to a different student ends it too.
- **A reload can change the student.** With a second student open in one tab, choose Maya Okafor in another, and reload the first. It now has Maya, and a paste there would update her courses.
- **Mistyped elective hours can be saved as 0.** In "Name and electives", type `45,5`, and press Escape, "Keep editing" and Save. The field has been emptied, so the degree falls from 120 hours to 70 with no message.
- **Removing a required course and adding it again shortens the degree.** Remove MATH 142, and paste it back with its prerequisite. The fewest terms is 6 and not 8, since MATH 241 and MATH 220 no longer need it. The page doesn't say that those links went.
- **Full storage is reported only once.** After "Your changes couldn't be saved on this device" is dismissed, the next verdict that can't be saved gets only its usual toast.
