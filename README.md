# Transfer Credit Decisions

This page is for an adviser who has to decide which of a transfer student's past courses count toward a new degree. It compares topics and hours, proposes matches from one past course or two, and asks first about those that would shorten the degree. She gives each match a verdict, and ends with a statement of credit to print. There is no server, and everything stays in her browser.

## Starting it

The page is written in Stet, whose pages are experimental. You need `stet` and Node 22.15 or later. Run this in the project's folder, and open http://127.0.0.1:8080.

    stet run --watch

There are four screens and a menu.

- **Decide** shows one question at a time, beside the queue, the requirements and a map of prerequisite chains, which all follow each verdict. You can also reopen a verdict, set a past course aside, or propose a match by hand. Press `?` to list the keys.
- **Transcript** is where past courses are typed in, or pasted from a spreadsheet. It marks those that the transfer policy holds back, and takes exceptions to it.
- **Degree** does the same for the required courses, and has the transfer policy.
- **Statement** gives the credit awarded, the policy with what it held back and its exceptions, where each past hour went, what's left, and the fewest terms.
- **Students** starts another student, and saves or opens one as a file. Each student has their own copy of the degree.

## A first review

The page opens with a made-up student, Maya Okafor, who has 35.32 hours to transfer and 11 questions to decide. Her degree takes at least 8 terms and 120 hours. The first question is "Does MTH 252 + MTH 253 count as Calculus II?" It says that a grant saves 2 terms, and that one required topic, Polar coordinates, isn't covered.

There are three verdicts. **Grant** counts the past courses as the required one. **General credit** counts their hours as electives. **Refuse** leaves the hours free for another match. Click a course in the queue to see its question, and watch the three figures at the top.

| Step | What to do | Fewest terms | Hours credited | Hours still to earn |
|-|-|-|-|-|
| 1 | Type "Syllabus seen" as the first question's note, and press Grant. | 6 | 4 | 116 |
| 2 | Grant MATH 141, CS 101, CS 102, PHYS 151 and ENGL 101. | 6 | 22 | 98 |
| 3 | Grant MATH 241, although it's short by 0.67 hours. | 5 | 25.33 | 94.67 |
| 4 | Give general credit on PHIL 215, which has only 2 of its 4 topics covered. | 5 | 28.33 | 91.67 |
| 5 | Refuse COMM 110. The queue now has only *leftovers*, which are hours that no match draws on. | 5 | 28.33 | 91.67 |
| 6 | Press "General credit for all 3 leftovers". | 5 | 35.32 | 84.68 |

Now press "See the statement". It has 25.33 hours toward courses and 9.99 of general credit, and the row for MATH 142 has its missing topic and your note. It adds that earning 84.68 hours at 15 a term takes at least 6 terms. Press Print for the student's copy.

To start again, choose "Delete this student…" under Students, and the sample comes back. To enter a student of your own, choose "New student…".

## What is proved, and what is only tested

A proved rule holds for every student and every order of verdicts, while a tested one has been tried on chosen and made-up cases. A verdict is *in force* while it counts, and has *lapsed* if a later change has made it break a rule.

**These main rules are proved.**

- **No past hour is spent twice.** The verdicts in force never take more from a past course than it's worth, and no course is granted twice.
- **Converted hours never exceed those earned.** A quarter hour is two thirds of a semester hour, rounded down to a hundredth for each course. The verdicts in force never give more than the accepted courses are worth.
- **A combined match holds only while all its parts are accepted.** So does any other verdict.
- **No gap is hidden.** A verdict on a match holds only if its question listed every required topic that the past courses lack.
- **Nobody graduates short.** The hours credited and the hours still to earn add up to at least the degree, and to exactly that if any electives are still asked for. General credit never stands in for a required course.
- **The fewest terms is exact, going by prerequisites alone.** There is a plan that short in which each course follows its prerequisites, and there is no shorter one. A grant never makes it longer.
- **The queue is in order of the terms that each match would save,** which is just how far the fewest terms falls if it's granted.

**These things are only tested,** and every proof takes them on trust.

- The page gives the rules the open student, and shows, says and prints what they answer.
- What's typed or pasted is read rightly, which includes telling filled cells from empty ones, and ranking grades.
- Two spellings are taken for the same code, topic or grade just when they should be.
- A sound entry, paste or correction isn't refused.
- Saving, reading older files, Undo, and notes that have no verdict yet all work as described.

**Three things are checked as the page runs.** Saved or opened data is turned away if it repeats a code in the same spelling, has a loop of prerequisites, has hours or a cap out of range, or has an exception with no reason. A verdict is turned away if its question has changed since it was shown. A form is turned away if another tab has changed what it was opened on.

## The fine print

Each subject lists its other proved rules first, and then those that are only tested.

### Matches and the queue

These are proved.

- A required course with no verdict in force is asked about if the unspent hours of one past course or two have half its topics and three quarters of its hours. Each part has to meet the policy, and bring some hours and at least one of those topics. The proof leaves out a course of just 0.01 hours.
- Hours that another verdict has spent, even on general credit, aren't offered.
- An accepted past course with hours left is part of some question, unless it misses the lowest grade for credit.

These are only tested.

- A poorer match isn't proposed, and a pair is proposed only if each part needs the other. Each required course shows its best match, and the next best once that one is turned down.
- A match spends only the hours that it needs, so one past course can help with two required ones.
- Among matches that save the same terms, the one on the longer chain comes first. Leftovers come last, and refusing them writes their hours off.
- A grant that's short of hours meets the requirement, but credits only the hours that there are. The difference is added to the electives.
- A granted course counts as done even if its prerequisite isn't. That prerequisite is still required, but no longer holds up what follows.
- The fewest terms ignores a term's workload, and when courses are offered. The statement says so when 15 hours a term would take longer.

### Verdicts and lapses

These are proved.

- A verdict on any one question in the queue takes effect, and those in force stay so. It drops a lapsed verdict only if that was on the same match or leftover.
- Reopening or discarding a verdict removes that one and no other.
- A verdict stays lapsed only while it would break a rule alongside those in force. When two can't both hold, the one that's ahead does. A new verdict, and all those in force when it's given, go ahead of the lapsed ones.
- No grant is in force for a course that has more hours than its question showed.
- Each past hour is in one column of the statement, as its verdict and the policy say: toward courses, general credit, over the cap, no credit or undecided. The first two add up to the totals.

These are only tested.

- Crediting all the leftovers at once does what crediting each would.
- The page says why a verdict has lapsed, and says when one comes back or is dropped because its question was answered again.
- A verdict whose course or hours have gone to another stays in the log with its note. So reopening a verdict may bring back an older one.
- Raising a course's hours doesn't affect general credit or refusals.
- A grant that was saved before the page recorded its course's hours is taken as given for the hours that the course was saved with. If it had lapsed because the course was lowered, it's taken as given for the hours that it drew, so that it can still come back.

### The transfer policy

A degree's policy has a lowest grade for any credit, a lowest grade for a grant, and a cap on the hours credited. An *exception* excuses one past course from both lowest grades.

These are proved.

- No verdict is in force on a grade that the policy rules out, unless that course has an exception. Without one, a course that misses the lowest grade for credit is in no question, and one that misses the lowest for a grant is in no match.
- An exception goes to just the course that the adviser saw. It lasts through a correction or a paste, even of the code, unless that gives the course a different grade, which ends it.
- The hours credited are what the verdicts in force gave, up to the cap. Hours over the cap come out of general credit before any grant, and out of later courses on the transcript before earlier ones.
- A question's figure for the hours that it would put over the cap is exact.
- Adding, correcting or removing a required course leaves the policy as it was.

These are only tested.

- The policy is saved, copied and undone with its degree. A setting that's left empty bars nothing. The sample has all three empty, and so does a student who was saved without a policy.
- Grades run from A+ down to D−, whatever their case, spaces or kind of dash, so "b +" is the same grade as "B+". P, S and CR meet any lowest grade for credit, and none for a grant. Anything else, such as F, W, 3.7 or a blank, meets neither.
- A course that misses the lowest grade for credit is treated as set aside, though its Accepted switch stays as it is. One that misses only the lowest for a grant is asked about as a leftover, and general credit and refusals on it stand.
- The two lowest grades are independent. If the one for credit is the higher, a course that misses it gets nothing. With only the one for a grant set, an F can still be given general credit.
- Any past course can be given an exception while a lowest grade is set, and a new course starts without one. It needs a reason, which stays on the statement even when the exception is no longer needed. It overrides neither setting aside nor the cap.
- The page says when an exception ends. Only Undo or a new exception brings it back, and changing the grade back doesn't.
- The cap is from 0 to 999 semester hours, and can have hundredths, as other hours can. It never blocks a question or makes a verdict lapse.
- A granted course is still met if its hours are over the cap, and they're made up in electives. The statement deducts them under "Credit awarded".
- A key gives its verdict without a further question about the cap, though the question that it asks about gaps mentions it.

### Adding, correcting and removing courses

These are proved.

- No entry, paste or correction lists a course twice, on the transcript or in the degree. One that's refused changes nothing.
- A course that's added starts with no verdicts, and one whose code is corrected has just those that it had.
- Editing or removing a course loses no verdict. Each keeps its note, its hours, and its record of the gaps and hours that were shown.

These are only tested.

- Correcting a code leaves its verdicts in force, and those of other courses as they were. A course that's edited in its form keeps its place on the transcript.
- While a removed course's verdicts still name its code, no course can be added or corrected to any spelling of it. Undoing the removal restores the course and its verdicts.
- Codes match whatever their case, spaces, hyphens, dashes and characters that aren't drawn, on the transcript, in the degree and among prerequisites. So "CS 1-01" and "CS 10-1" can't be two courses. A code is shown with the spaces and hyphens that its course was given, and can be corrected to another spelling of itself.
- Every topic of a required course is required. Topics match by their wording, whatever their case, the width and number of their spaces, and characters that aren't drawn. The page knows no synonyms, and shows each topic as it was written.
- In topics, curly and straight apostrophes match each other, as do curly and straight quote marks, and hyphens and dashes. A saved verdict that had lapsed over such a difference comes back like any other.
- Escape asks before it closes a form in which something was changed, even if it was changed back. Staying keeps what was typed, apart from hours that aren't a valid number. Cancel, the browser's Back and a reload don't ask.

### Pasting

A paste begins with a row of headings. On Transcript, a row updates the course that has its code, in any spelling, and any other row adds a course. On Degree, a paste only adds.

These are proved.

- A paste on Transcript changes no course that it doesn't list, and rewrites no verdict. New courses are added at the end, in order.
- An updated course gets the title, hours, calendar, grade and whole list of topics that its row gives. It keeps those that the row leaves empty, its code's spelling, its place and its Accepted switch.
- Pasting the same rows on Transcript a second time changes nothing.
- A row keeps every cell under a heading that the page knows. A cell under any other heading is left out only if the adviser agreed to that.

These are only tested.

- A row that adds a past course needs a title, hours and a calendar. A paste on Degree leaves the other courses alone.
- An empty cell or a missing column gives no detail. Nor does a cell that only looks empty, or a list with no topic in it. Blank rows are skipped.
- An updated course keeps its notes, and its verdicts lapse and come back as usual.
- The page says how many courses were added and names those that changed, or says that nothing did. One Undo takes back the whole paste.
- Semicolons and line breaks separate the items of a list. A comma is part of its topic, but separates prerequisites, unless the whole item is the code of a course in the degree or in the paste.
- With tabs between the cells, a quote mark is an ordinary character unless its cell begins with one, and a row may end in empty cells.
- The page names every unknown heading that has a filled cell, and the adviser goes on without those columns or returns to her text. Nothing changes until she chooses, and she's asked afresh each time.
- The whole paste is refused in each of these cases.
  - It has two rows for one course, even if they agree.
  - A heading that one of its rows needs is missing, or a cell has no heading.
  - A row with commas between its cells has too few cells or too many, even empty ones.
  - An unknown column has a quoted cell with both a tab and a line break, since two stray quote marks can hide a course that way.
  - A cell is a ditto mark, which is a lone double quote mark, straight or curly, or 〃. The page names the row, and doesn't guess what the mark repeats.
  - A quoted cell can't be told from a ditto mark. That is so if it begins with a line break or with the paste's tab or comma. It's also so if it has several lines, holds a tab or comma of that kind, and closes where a ditto mark in a later row would stand.

### Students who were saved with two spellings of a code

An early version of the page let a student have both WR 121 and WR121. Every rule here takes those for two courses, so each has its own verdicts and can earn credit.

These are proved.

- Such a student gains no more spellings.
- A pasted row updates the course that's spelled as it is, and not the other.

These are only tested.

- Both courses are kept, and can still be edited. A pasted row with a third spelling is refused, since it could mean either.
- Decide and the statement warn that they may be one course, until one is removed or given another code.
- If one is removed from the degree, the courses that needed it need the other, unless that makes a loop.

### Notes, messages and saving

These are all only tested.

- A note is kept in the browser as it's typed. Until it has a verdict, Undo leaves it alone, and it isn't in the student's saved file.
- A note goes back to its question if its verdict is reopened or undone, ahead of anything that was typed there since. Redo gives the verdict with the note that it had, and anything else that was typed waits on the question.
- The statement shows and prints whatever was typed, whole. A word that's too long for its line, such as a link, is broken to fit.
- News comes in toasts, which are short messages that go away by themselves. The verdicts that one change brings back share a toast.
- On Decide, only the latest verdict's toast shows, since the log has the rest. Other news goes over the requirements in a wide window, and over the student's name in a narrower one, with the warnings first. It scrolls rather than cover the figures, the question or the queue.
- If the saved students can't be read, the page says so and opens with the sample. It offers what was saved as a file, until it's reloaded after a change.

## Limits

**Credit**

- A degree is a list of required courses and a number of elective hours. It has no "one of these" choices, and no corequisites.
- A verdict isn't asked about again when the facts improve. General credit, a refusal and a short grant stay as they are after a better grade, more topics or more hours, until you reopen them.
- The order of grants can matter. When two past courses pay for a match, their shares are worked out for that question alone, and you can't choose them. So granting in the queue's order can use up hours that another order would have left for a second course.
- A match by hand hides any better match for its course, and only Undo can withdraw it. If you remove one of its courses, it passes to a new course that takes that code.
- With only the lowest grade for a grant set, a course whose grade becomes an F keeps its general credit, and the page gives no warning.

**Entering courses and notes**

- A paste goes by the code alone. Another school's course with the same code updates the one that's on the transcript, and keeps its grant.
- Removing a required course drops it from other courses' prerequisites without saying so. Adding it again doesn't put it back, so the fewest terms can come out too low.
- If the elective hours that you type aren't a valid number, pressing Escape and then "Keep editing" empties the field. Save then sets them to 0.
- A note that has no verdict follows a corrected code, but not the Undo of that correction. It's missing from its question until you press Redo.
- If a course is removed, a note on it that has no verdict passes to a new course that takes its code, and can be printed with that course's credit.

**Students and storage**

- You can't undo earlier changes once you've chosen a student, even the one who's open, or once another tab has changed any student. A toast may still say that Undo brings a course back.
- A reload opens the student who was last chosen in any tab.
- Opening a saved file again lists a second student of the same name, and Delete asks about them by name alone.
- Students are kept in the browser's ordinary storage, so a browser that's killed can lose its last minute of changes. If that storage is full, the page says so only for the first change that it can't save.

**Speed and narrow windows**

- "General credit for all" is slow with hundreds of leftovers. It has been timed at 1 to 3 seconds with 200, and 6 to 12 seconds with 300.
- In a window up to 1216 pixels wide, Decide shows a toast or two at a time, and they can cover the question once the page is scrolled. The log still has every lapse.
- In a window under about 860 pixels wide, the statement's table of past hours scrolls sideways to its last figures.

## The code

    stet test       # runs the tests, some of them in Chromium
    stet prove      # proves the claims
    stet release    # writes the site to site/dist

**The rules** are in site/src/rules/, with their claims, and have no vars or views.

- ledger.stet works out afresh which verdicts are in force, and is the place to start. rulings.stet says what a question is, and when two are the same.
- policy.stet, matching.stet, queue.stet, chains.stet, requirements.stet and accounts.stet work out the questions and the figures.
- casefile.stet holds one student and records their verdicts. edits.stet makes the forms' changes, and upsets.stet finds what a change did to the verdicts and exceptions.
- A paste goes through three files in turn. cells.stet splits its text into cells, columns.stet puts those under their headings, and sheets.stet makes courses of them. Then pastes.stet applies them to the transcript, or edits.stet adds them to the degree.

**The page's state** is in site/src/. cabinet.stet saves the students and keeps the steps for Undo, and notes.stet saves the notes that have no verdict yet. desk.stet derives the figures and makes each change, review.stet takes the verdicts, and news.stet names each sort of toast.

**The views** are in site/src/views/. The forms share form_parts.stet and refusals.stet, and the two for courses also share course_dialog.stet. news_list.css places the toasts.

**The tests** of one file are beside it. Those of a subject that crosses several files are in site/src/, named for the subject, such as pasting.tests, topics.tests, codes.tests and lapses.tests. The page's tests share helpers.tests, and walkthrough.tests follows the first review above.

rules/histories.tests makes up small students, changes them in every way, and compares the verdicts, the queue and the figures with a plain model in rules/model.tests after each step. That model and the spec functions look like copies of the code that they check. Keep them apart from it, or one slip would change both.

The page uses Stet's look, data tables, dialogs, toasts, menus, tooltips, shortcuts, MultiSelect, file button, undo and icons. These parts might have fitted, and were left.

- widgets/tabs isn't used, since the screens are links, which Back and a reload follow.
- extra/tree_view and extra/zoomable don't draw the map. A course can have several prerequisites, so it isn't a tree, and the map scrolls so that its text stays one size.
- extra/diff_view doesn't show the topics, since it compares texts in order, and a match compares sets from up to three courses.
- dialog.confirm doesn't ask Escape's question, since Chromium sends a repeated Escape to the form behind it too, which asks again.
- extra/sortable and extra/panes aren't needed, since the rules order the queue, and nothing is resized.
- The csv library doesn't read a paste, since it takes a ditto mark for the start of a quoted cell, and refuses a quote mark after a space.
