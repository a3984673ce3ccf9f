# Transfer Credit Decisions

A page for an adviser who has to decide which of a transfer student's past courses count toward a new degree. It compares topics and hours, proposes matches from one past course or two, and asks first about those that would shorten the degree. It has no server, and keeps everything in the browser. It's written in Stet, whose pages are experimental.

    stet run --watch    # serves it at http://127.0.0.1:8080 (needs Node 22.15 or later)
    stet test           # runs the tests, some of them in Chromium
    stet prove          # proves the claims
    stet release        # writes the site to site/dist

## Using it

It opens with a made-up student.

- **Decide** shows one match at a time, with its hours and any required topics that it lacks. Grant it, give general credit or refuse. The requirements and the map of prerequisite chains follow each verdict. You can reopen a verdict, set a past course aside, or propose a match by hand. `?` lists the keys.
- **Transcript** and **Degree** are where courses are typed in, or pasted from a spreadsheet. Degree also has the transfer policy, and Transcript marks the courses that it holds back, and takes exceptions.
- **Statement** is the result, to print: the credit awarded, the policy with what it held back and its exceptions, where each past hour went, what's left, and the fewest terms. Whatever was typed is on it whole, and a word that's too long for its line, such as a link, is broken to fit.
- **Students** starts another student, and saves or opens one as a file. Each has their own copy of the degree.

## Pasting a transcript

A pasted row whose code is on the transcript, in any spelling, updates that course. Other rows are added at the end, and need a title, hours and a calendar. On Degree, a paste only adds.

- Each filled cell replaces the title, hours, calendar, grade or whole list of topics. An empty cell or a missing column leaves that as it was. A cell that only looks empty counts as empty, and so does a list with no topic in it.
- An updated course keeps its code's spelling, its place, its verdicts and notes, and its Accepted switch. Its verdicts lapse and come back as usual. It keeps its exception too, unless it's given a different grade, which ends an exception however it's entered. The page says so.
- The page says how many courses were added and names those that changed, or says that nothing did. One Undo takes back the whole paste.
- A paste that has two rows for one course is refused, even if they agree.
- If a student was saved with two spellings of a code, a row updates the course that's spelled as it is. A third spelling is refused, since it could mean either.

## The transfer policy

A degree has a policy, which is saved, copied and undone with it. Its three settings are the lowest grade for any credit, the lowest grade for a grant, and a cap from 0 to 999 semester hours. One that's left empty bars nothing, and the sample and students who were saved without a policy have all three empty.

- **Grades** run from A+ down to D−, whatever their case, spaces or kind of dash. P, S and CR meet any lowest grade for credit, and none for a grant. Anything else, such as F, W, 3.7 or a blank, meets neither.
  - A course that misses the lowest grade for credit is treated as set aside, though its Accepted switch stays as it is.
  - One that misses only the lowest grade for a grant is part of no match, and its hours are asked about as leftovers. General credit and refusals on it stand.
  - A verdict that a grade rules out lapses, and comes back like any other.
- **An exception** excuses one past course from both lowest grades, and needs a reason, which is on the statement. It follows a corrected code, and ends if the course is given a different grade. It overrides neither setting aside nor the cap.
- **The cap** never blocks a question or makes a verdict lapse, but the hours credited stop at it. Those over it come out of general credit first, from the past course that was added last and working back, and then out of grants in the same way. A granted course is still met, and its hours over the cap are made up in electives.

## The rules that it keeps

The rules below are proved, in site/src/rules/. A verdict is *in force* while it counts. It has *lapsed* if a later change has made it break a rule.

The proofs share four gaps, which are only tested:

- **The page.** That it gives the rules the open student, and all that it shows, says and asks.
- **Reading what's typed or pasted.** That covers splitting a paste into rows and cells, telling which are filled, making courses of them, and reading and ranking grades. So it's tested, on made-up sheets, and not proved, that no ditto mark hides a row and no stray comma moves a detail.
- **Spelling.** When two spellings are the same code, topic or grade. A student who was saved with two spellings of one code has two courses as far as these rules go, and each can earn credit.
- **Accepting good input.** That a sound entry, paste or correction isn't refused.

### Hours

- **No past hour is spent twice.** The verdicts in force never take more from a past course than it's worth, however they share it out. No course is granted twice.
- **Converted hours never exceed those earned.** A quarter hour is two thirds of a semester hour, rounded down to a hundredth for each course. The verdicts in force never give more than the accepted courses are worth.
- **The hours credited are what the verdicts in force gave, up to the cap.** Hours over the cap come out of general credit before any grant, and out of later courses on the transcript before earlier ones. A question's figure for the hours that it would put over the cap is exact. That a course keeps its place in that order when it's edited in its form, and the deductions under "Credit awarded", are only tested.
- **Each past hour is in one column of the statement, and it's the right one:** toward courses, general credit, over the cap, no credit or undecided, as its verdict and the policy say. The first two add up to the totals.
- **The hours credited and the hours still to earn add up to at least the degree.** If any electives are still asked for, they add up to it exactly. General credit never stands in for a required course.

### Verdicts

- **A combined match holds only while all its parts are accepted.** So does any other verdict.
- **A verdict on a match holds only if its question listed every required topic that the past courses lack.**
- **No grant is in force for a course that has more hours than its question showed.** For a grant that was saved before the page recorded those hours, working them out is only tested.
- **No verdict is in force on a grade that the policy rules out, unless that course has an exception.** Without one, a course that misses the lowest grade for credit is in no question, and one that misses the lowest for a grant is in no match.
- **An exception goes to just the course that the adviser saw.** A correction or a paste keeps it only if the grade is the same. That a course added by a paste starts without one is only tested.
- **A verdict on any question in the queue takes effect, and those in force stay so.** The only verdict that it can drop is a lapsed one on the same match or leftover. Crediting all the leftovers at once is only tested.
- **Reopening or discarding a verdict removes that one and no other.**
- **A verdict stays lapsed only while it would break a rule** alongside those in force. When two can't both hold, the one that's ahead does, and a new verdict goes ahead of all the lapsed ones.

### The queue and the terms

- **The fewest terms is exact, going by prerequisites alone.** There's a plan that short in which each course left follows its prerequisites, and there's no shorter one. A grant never makes it longer.
- **The queue is in order of the terms that each match would save,** and that's just how far the fewest terms falls if it's granted. Breaking ties is only tested.
- **A required course that has no verdict in force is asked about, if the unspent hours of one past course or two could stand for it.** "Where the brief was silent" says what counts as a match. Hours that another verdict has spent, even on general credit, aren't offered. The proof leaves out a course of just 0.01 hours. Which match is best, which comes next after one is turned down, and that a poor one isn't proposed, are only tested.
- **An accepted past course with hours left is part of some question,** unless it misses the lowest grade for credit.

### Edits and pastes

- **No entry, paste or correction lists a course twice,** on the transcript or in the degree. A student who was saved with two spellings of a code gains no more of them.
- **A refused entry, paste or correction changes nothing.**
- **A course that's added starts with no verdicts.**
- **Editing or removing a course loses no verdict.** Each keeps its note, its hours, and its record of the gaps and hours that were shown.
- **A course whose code is corrected has just the verdicts that it had.** That they stay in force, and that other courses keep theirs, are only tested.
- **Adding, correcting or removing a required course leaves the policy as it was.**
- **A paste on Transcript changes no course that it doesn't list.** One that it lists gets each detail that its row gives. It keeps its other details, its code's spelling, its place and its Accepted switch. No verdict is rewritten, and the other rows are added at the end, in order. That a paste on Degree leaves the other courses alone is only tested.
- **Pasting the same rows on Transcript a second time changes nothing.**
- **A pasted row keeps every cell under a heading that the page knows.** A cell under any other heading is left out only if the adviser agreed to that.

### What isn't proved

These are checked as the page runs: saved or opened data is turned away if it repeats a code in the same spelling, has a loop of prerequisites, has hours or a cap out of range or has an exception with no reason, a verdict is turned away if its question has changed since it was shown, and a form is turned away if another tab has changed what it was opened on.

The rest is only tested: the other effects of an edit, notes that have no verdict yet, saving, reading old files and Undo. So are the rules that undoing a verdict never loses its note, and that the statement shows and prints every word. rules/histories.tests makes up small students, gives verdicts, sets policies and exceptions, and adds, pastes, changes and removes their courses. After each step it compares the verdicts, the queue and the figures with a plain model, rules/model.tests.

## Where the brief was silent

- Every topic of a local course is required. Topics match by their wording, ignoring case, the width and number of spaces, and characters that aren't drawn. Curly and straight apostrophes match each other, as do curly and straight quote marks, and hyphens and dashes. Each topic is shown as it was written. A saved verdict that had lapsed over such a difference comes back like any other. The page knows no synonyms.
- Codes match in the same way, and those that differ only in spaces, hyphens or dashes are the same code: on the transcript, in the degree and among prerequisites. So "CS 1-01" and "CS 10-1" can't be two courses. A code is shown with the spaces and hyphens that its course was given, and can be corrected to another spelling of itself.
  - A student who was saved with two spellings keeps both courses, each with its own verdicts, and can still be edited. Decide and the statement warn that they may be one course, until one is removed or given another code. If one is removed from the degree, the courses that needed it need the other, unless that makes a loop.
- A match is proposed if it has half the topics and three quarters of the hours. Each part has to meet the policy and bring at least one of those topics and some hours, and a pair is proposed only if each part needs the other. Each local course shows its best match, and the next best after that one is turned down.
- A match spends only the hours that it needs, so one past course can help with two local ones. Hours that no match in the queue draws on are asked about last.
- General credit fills electives. Refusing a match leaves its hours free, and refusing leftover hours writes them off.
- A grant that's short of hours meets the requirement, but credits only the hours that there are. The difference is added to the electives.
- A grant lapses while its course has more hours than when it was granted. Raised hours don't affect general credit or refusals.
  - A grant that was saved before the page recorded those hours is taken as given for the hours that its course was saved with. If it had lapsed because its course was lowered, it's taken as given for the hours that it drew, so that it can still come back.
- A granted course counts as done even if its prerequisite isn't. That prerequisite is still required, but no longer holds up what follows.
- If a change would make a verdict break a rule, the verdict lapses and the page says why. It holds again once that's put right, unless a later verdict has taken its place.
  - If its course or its hours have gone to another verdict, it stays in the log with its note, and comes back if they're freed. So reopening a verdict may bring back an older one, and the page says so.
  - If its own question is answered again, it's dropped, and the page says so.
  - A new verdict builds on all those that are in force then, so from then on they too come before any that was lapsed.
- A note is kept in the browser as it's typed, and goes back to its question if its verdict is reopened or undone, ahead of anything that was typed there since. Redo gives the verdict with the note that it had, and anything else that was typed waits on the question. Until a note has a verdict, Undo leaves it alone, and it isn't in the student's saved file.
- A verdict names its courses by their codes. It follows a corrected code. While a removed course's verdicts still name its code, no course can be added or corrected to any spelling of it, whether typed or pasted. Undoing the removal restores the course and its verdicts.
- In a paste, semicolons and line breaks separate the items of a list. A comma is part of its topic, but separates prerequisites, unless the whole item is the code of a course in the degree or in the paste. With tabs between the cells, a quote mark is an ordinary character unless its cell begins with one.
  - The page names every unknown heading that has a filled cell, and the adviser goes on without those columns or returns to her text. Nothing changes until she chooses, and she's asked afresh each time.
  - The whole paste is refused if a heading that one of its rows needs is missing, if a cell has no heading, or if a row with commas between its cells has too few of them or too many, even empty ones. So is one in which an unknown column has a quoted cell with both a tab and a line break, since two stray quote marks can hide a course that way. Blank rows are skipped, and a row with tabs may end in empty cells.
  - It's refused, naming the row, if any cell is a ditto mark: a lone double quote mark, straight or curly, or 〃. The page doesn't guess what one repeats. Some quoted cells can't be told from one, and are refused too. They're those that begin with a line break or with the paste's tab or comma, and those of several lines that hold a tab or comma of that kind and whose closing quote stands where a ditto mark in a later row would.
- Escape asks before it closes a form in which something was changed, even if it was changed back. Staying keeps what was typed, apart from hours that aren't a valid number. Cancel, the browser's Back and a reload don't ask.
- Students are kept in the browser's ordinary storage, so a browser that's killed can lose its last minute of changes.
- If the saved students can't be read, the page says so and opens with the sample. It offers what was saved as a file, until it's reloaded after a change.
- An exception can be given to any past course while a lowest grade is set. It stays, and is on the statement, even when it's no longer needed. Respelling its grade, as from "B+" to "b +", keeps it. Once it has ended, only Undo or a new exception brings it back, and changing the grade back doesn't.
- The two lowest grades are independent. If the one for credit is the higher, a course that misses it gets nothing. With only the one for a grant set, an F can still be given general credit.
- The cap can have hundredths, as other hours can. A corrected course keeps its place in the order that the courses were added.
- A key gives its verdict without a further question about the cap, though the question that it asks about gaps mentions it.
- On Decide, only the latest verdict's toast shows, since the log has the rest. Other news goes over the requirements in a wide window, and over the student's name in a narrower one, with the warnings first. It scrolls rather than cover the figures, the question or the queue. The verdicts that one change brings back share a toast.
- The fewest terms counts prerequisites alone, and not a term's workload or when courses are offered. The statement says so when 15 hours a term would take longer.
- A degree is a list of required courses and a number of elective hours. It has no "one of these" choices or corequisites.

## Limits

REVIEWS.md has the steps for those that its reviews found.

- **Notes.** Undoing a corrected code takes a note that has no verdict off its question, until Redo. Such a note on a removed course passes to a new course that takes its code, and can be printed with its credit.
- **A verdict isn't asked about again when the facts improve.** General credit, a refusal and a short grant stay as they are after a better grade, more topics or more hours, until they're reopened.
- **The order of grants can matter.** A pair's hours are shared out for the question in hand, so granting in the queue's order can cost a course that another order had the hours for. The shares can't be chosen.
- **A match by hand** hides any better one, and can't be withdrawn once Undo has ended. It passes to a new course that takes a removed one's code.
- **Grades.** With only the lowest grade for a grant set, a course whose grade becomes an F keeps its general credit, with no warning.
- **A paste goes by the code alone.** Another school's course with the same code updates the one that's there, and keeps its grant.
- **Removing a required course** drops it from other courses' prerequisites without saying so, and adding it again doesn't put it back.
- **Elective hours** that aren't a valid number are emptied by Escape and "Keep editing", and are then saved as 0.
- **Undo ends** when a student is chosen, even the one who's open, or when another tab changes any student. A toast may still offer it.
- **Students.** A reload opens the one who was last chosen in any tab. Opening a saved file again lists a second student of the same name, and Delete asks by name alone.
- **Full storage** is reported only once.
- **In a window up to 1216 pixels wide,** Decide shows a toast or two at a time, and they can cover the question once the page is scrolled. The log has every lapse. In one that's under about 860, the statement's table of past hours scrolls sideways to its last figures.

## The code

site/src/rules/ has no vars or views. Start with ledger.stet, which works out afresh which verdicts are in force, and then read policy.stet, matching.stet, queue.stet, chains.stet, accounts.stet, casefile.stet and pastes.stet. cabinet.stet saves the students, notes.stet the notes that have no verdict yet, desk.stet derives the figures and makes each change or undoes it, review.stet takes the verdicts, and views/ draws it all.

It uses Stet's look, data tables, dialogs, toasts, menus, tooltips, shortcuts, MultiSelect, file button, undo and icons. These parts might have fitted, and were left:

- widgets/tabs, since the screens are links, which Back and a reload follow.
- extra/tree_view and extra/zoomable for the map. A course can have several prerequisites, so it isn't a tree, and the map scrolls so that its text stays one size.
- extra/diff_view for the topics, since it compares texts in order, and a match compares sets from up to three courses.
- dialog.confirm for the question that Escape asks, since Chromium sends a repeated Escape to the form behind it too, which asks again.
- extra/sortable and extra/panes, since the rules order the queue, and nothing needs resizing.
