# Reviews

## 2027-01-09, of 80abacf

I read the rules and the views, and tried the page in test tabs and as built, in Chromium: odd pastes (quote marks, blank-looking cells, repeated headings, 3.000 hours), mistyped forms, notes with Undo, two tabs, full storage, cut and tampered files, double clicks, keys in dialogs, and printing to PDF with 122 courses. In 200 random verdicts, reopenings, pastes and Undos under a policy, the statement always added up and kept to the policy. With 72 past and 66 required courses, most of them sharing a topic, a verdict took 0.7 to 1.8 s. I saw no proved rule broken.

Each case starts from the untouched sample student. In a paste, ⇥ is a tab.

### Bugs, worst first

**1. Two ditto marks in a paste lose a row without warning, and can give a course the next row's grade.** Set the lowest grade for credit to C, grant MATH 142, and paste this on Transcript:

    code⇥title⇥grade
    MTH 251⇥Calculus⇥A
    MTH 252⇥"⇥F
    MTH 253⇥"⇥B

- **Right:** the paste is refused, as README.md says it is when the marks are in an unknown column. Or else MTH 252 gets its F and the grant lapses, leaving 8 terms and no hours, as happens with the titles written out.
- **Seen:** "Added no courses. Updated MTH 251 and MTH 252." MTH 252 is titled "F MTH 253" and **graded B**, and MTH 253 keeps its B+. The grant stands on a failed course, with 6 terms and 4 hours credited.

Each of these three-row pastes also ends in "Added 2 courses.", with the last course missing:

- On Transcript, with the marks under `grade`. HST 102's grade becomes "HST 103 History III 4 semester".

      code⇥title⇥hours⇥calendar⇥grade
      HST 101⇥History I⇥3⇥semester⇥A
      HST 102⇥History II⇥3⇥semester⇥"
      HST 103⇥History III⇥4⇥semester⇥"

- The same rows with commas for tabs, `term` for `grade` and Fall for A, after "Use the rest". The page asks only about leaving out "term", and no trace of HST 103 is kept.
- On Degree, with the marks under `area`. The degree has 126 hours, and should have 129.

      code⇥title⇥hours⇥area⇥prerequisites
      DS 497⇥Thesis I⇥3⇥Research⇥DS 491
      DS 498⇥Thesis II⇥3⇥"⇥DS 497
      DS 499⇥Thesis III⇥3⇥"⇥DS 497

**2. Undoing a corrected code takes a typed note off its question.** Type a note on MATH 142's question. On Transcript, correct MTH 253 to MTH 263, press Undo, and go back to Decide.

- **Right:** the note is there. README.md says that until a note has a verdict, Undo leaves it alone.
- **Seen:** the field is empty, and nothing says so. Redo brings the note back, but with the wrong code. Correcting MATH 142 to MATH 152 on Degree and undoing that empties it too.

**3. Undoing a verdict loses the note that was typed for it.** Type a note on MATH 142's question, press Refuse by mistake, press Undo, and then Grant.

- **Right:** Undo returns to the question as it was, with its note, as Reopen does. The grant then has the note.
- **Seen:** the field is empty after Undo. After Grant, Redo is off and the note is gone for good.

**4. A removed course's note is printed for a new course that takes its code.** Type "Portfolio seen" on ART 131's question, and remove ART 131. Paste `code,title,hours,calendar` with the rows `ART 131,Welding,3,quarter` and `HST 101,History,3,semester`. On HST 101's question, press "General credit for all 2 leftovers".

- **Right:** Welding's credit has no remark, since the note was about Drawing.
- **Seen:** the statement has "General credit, ART 131 (2), 2.00, Portfolio seen". The note was never shown with Welding before that.

### For the owner to decide

These follow README.md, or could be meant, but could hurt a student. I saw each one.

- **A better final grade doesn't bring a match back once its hours have general credit.** Paste the grade IP for WR 121, and set the lowest grade for a grant to C. Give WR 121's leftover hours general credit, and paste its final A. The page says only "Updated WR 121", and ENGL 101 isn't asked about, though WR 121 covers all of it. Should the page point out a verdict that's worth reopening?
- **With only the lowest grade for a grant set, a final F keeps its general credit.** Set that to B, give ART 131 general credit, and paste an F for it. Its 2 hours stay credited with no warning, and "Grades aren't being checked" no longer shows.
- **Another school's course with the same code takes over a grant.** Grant PHYS 151, and paste `code,title,hours,calendar,grade` with `PH 211,Public Health,3,semester,B`. The page says "Updated PH 211", and Mechanics stays granted, now from Public Health. Should a new title on a course that has verdicts be asked about?
- **Undo can end sooner than the page says.** Remove ART 131, and choose Maya Okafor in Students, though she's already open. Undo is off while the toast still says "Undo brings it back". Another tab's change to a different student ends it too.
- **A reload can change the student.** With a second student open in one tab, choose Maya Okafor in another, and reload the first. It now has Maya, and a paste there would update her courses.
- **Mistyped elective hours can be saved as 0.** In "Name and electives", type `45,5`, and press Escape, "Keep editing" and Save. The field has been emptied, so the degree falls from 120 hours to 70 with no message.
- **Removing a required course and adding it again shortens the degree.** Remove MATH 142, and paste it back with its prerequisite. The fewest terms is 6 and not 8, since MATH 241 and MATH 220 no longer need it. The page doesn't say that those links went.
- **Full storage is reported only once.** After "Your changes couldn't be saved on this device" is dismissed, the next verdict that can't be saved gets only its usual toast.

## 2027-01-09, second review, of f2a8a78

The code is the same as above, so I looked elsewhere, on the built page in Chromium: pasted rows with a comma too many, long notes and dark mode in the printed PDF, how a pair's hours are shared, matches by hand, pastes that correct hours or topics after a verdict, and opening a saved file again. These held up: editing topics that have commas and quote marks, keys in the Students menu and Help, double clicks that end over a button behind a dialog, German and Arabic locales, odd characters across a reload, and Back to a tab that another had overtaken. With 500 students saved, a verdict took 0.2 s. I saw no proved rule broken.

Each case starts from the untouched sample student.

### Bugs, worst first

**1. A pasted row with a comma too many is taken if its last cell is empty, and its details land under the wrong headings.** Set the lowest grade for credit to C, grant COMM 110, and paste this on Transcript. It has SP 111's own title, and an empty grade to leave that alone.

    code,title,grade
    SP 111,Speech, summer session,

- **Right:** the paste is refused, since the row has four cells under three headings. With a grade at the end, such a row gets "Row 2 has more cells than there are headings", and one with too few cells is refused too. The ticket says that an empty cell leaves its detail as it was.
- **Seen:** "Added no courses. Updated SP 111." Its B is overwritten with the grade "summer session", and its title is "Speech". The grant lapses on that grade, and its 3 hours go. With no lowest grade set, nothing warns of it.

On Degree, each of these ends in just "Added 1 course.":

- **Required topics are lost, and their gaps are never shown.** ART 101 keeps only Line and Perspective, and the rest becomes its area. It's proposed from ART 131 with "2 of 2 topics", and the grant has no remark on the statement. With that cell in quotes, ART 131 has one topic of four, and isn't proposed.

      code,title,hours,topics,area
      ART 101,Drawing I,2,Line; Perspective, linear; Figure drawing; Color,

- **A prerequisite is lost.** DS 491 becomes the area, so the fewest terms is 8. With a semicolon between the two it's 9.

      code,title,hours,prerequisites,area
      DS 499,Thesis,3,CS 101, DS 491,

**2. A long link in one note cuts words out of the other remarks on the printed statement.** Grant MATH 142 with this note:

    https://registrar.example.edu/transfer/syllabi/2026/cascade_community_college/MTH253_sequences_and_series_fall_2025_final.pdf

Grant CS 201 with the note "Approved by the chair of Computing on January 8, but only if she passes the placement test." Print the statement to PDF, on Letter paper.

- **Right:** every remark is printed whole, as CS 201's is without the link. The statement is what the student takes away.
- **Seen:** Remarks runs off the paper, and the whole statement shrinks. CS 201's note reads "…on January 8, but o" and then "test.", so its condition is gone. The link stops at "MTH253_sequenc".

### For the owner to decide

These follow README.md, or could be meant, but could hurt a student. I saw each one.

- **Granting in the queue's order can cost a course that there were hours for.** On Degree, add MATH 311, of 3 hours, with the topics Sequences; Convergence tests; Taylor series; Compactness; Continuity; Metric spaces; Measure. It gets no question. Change MTH 251 to 4 quarter hours, and grant the first question, MATH 142. That spends all of MTH 252 and only 0.67 of MTH 253, and MATH 141 leaves the queue. Granting MATH 141 first gets both in full. The card warns that the hours "can be spent only once", but not that the other order would do, and the adviser can't choose the shares.
- **A refusal outlasts its reason.** Refuse CS 102, which lacks Exceptions, and paste the ticket's case 5, which gives CIS 162 all five topics. The page says only "Updated CIS 162", CS 102 isn't asked about, and CIS 162 is listed as "No match".
- **A short grant stays short when the hours turn up.** Grant MATH 241, and paste `code,hours` with `MTH 254,6`, which is worth the full 4. The statement still says "Short by 0.67 hours", and those 0.67 are asked about as leftovers.
- **A match by hand hides the better one, and has no way to be withdrawn.** Match ART 131 to MATH 142 by hand, and reload, which ends Undo. That match, with 6 gaps, stays in place of MTH 252 + MTH 253. Refusing it puts it on the statement, and reopening the refusal brings it back. It also passes to a new ART 131 if the old one is removed.
- **Opening a saved file makes a twin that can't be told apart.** Open an earlier file of Maya Okafor's. Students lists that name twice, with no date or message, and Delete asks by name alone and can't be undone.
- **A curly apostrophe makes a gap.** Paste PH 211's topics with "Newton’s laws", as a word processor writes it. PHYS 151 then says "Required, but not covered: Newton's laws".
