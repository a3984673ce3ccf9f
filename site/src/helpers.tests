import test_tabs { BrowserTab, css, open_tab, wait }

// A file that the first version of the page saved, which has both WR 121 and WR121. It's the
// sample, with ENGL 101 granted from WR 121, and WR121 added and given general credit.
pub const student_with_two_spellings: Str = embed "version_1_student.json"

pub type Source = file | browser

// Opens a saved student, and shows Decide.
pub fn open_saved(student: Str, source: Source) -> BrowserTab {
  tab = open_tab("/")
  match source {
    :file => open_file(tab, student)
    :browser => {
      folders = `{"folders":[{"id":1,"file":` + student + `}],"next_id":2,"last_opened":1}`
      tab.store(:local, "students", folders)
      tab.reload()
    }
  }

  tab
}

// Gives a verdict on the question that's showing, and waits until the page will take another.
pub fn answer(tab: BrowserTab, verdict: Str) {
  tab.click(verdict)
  wait(1s)
}

pub fn choose(tab: BrowserTab, code: Str) { tab.click(css(".entry b", text: code)) }

pub fn decide(tab: BrowserTab, code: Str, verdict: Str) {
  choose(tab, code)
  answer(tab, verdict)
}

// The fewest terms, the hours credited and the hours still to earn.
pub fn figures(tab: BrowserTab) -> List<Text> { tab.texts(css(".figures dd")) }

// The figures, which a reload mustn't change.
pub fn lasting_figures(tab: BrowserTab) -> List<Text> {
  shown = figures(tab)
  tab.reload()
  expect figures(tab) == shown
  shown
}

pub fn rows(tab: BrowserTab, table: Str) -> List<Text> {
  tab.texts(css("{table} tbody tr:has(td + td)"))
}

pub fn question(tab: BrowserTab) -> Text { tab.texts(css(".question h2")).join("") }

pub fn pick(tab: BrowserTab, item: Str) {
  tab.click("Students")
  tab.click(item)
}

pub fn open_file(tab: BrowserTab, bytes: [u8]) {
  pick(tab, "New student…")
  tab.add_file("saved.json", "application/json", bytes)
  tab.type(css("input[type=file]"), "saved.json")
  wait(1s)
}

pub fn paste_courses(tab: BrowserTab, rows: Str) {
  tab.click("Paste courses")
  tab.type("Rows", rows)
  tab.click(css(".form-dialog .primary"))
}

// Pastes lines that are written with " / " between them.
pub fn paste(tab: BrowserTab, lines: Str, screen: Str = "Transcript") {
  tab.click(screen)
  paste_courses(tab, lines.replace(" / ", "\n"))
}

pub fn has_courses(tab: BrowserTab, count: Int, worth: Str) -> Bool {
  tab.is_visible("Maya Okafor has {count} past courses, worth {worth} hours here.")
}

// The cells of a course's row, on Transcript or Degree. The first has its code, title and topics.
pub fn row(tab: BrowserTab, code: Str) -> List<Text> {
  tab.texts(css("tr:has([aria-label='Edit {code}']) > *"))
}

pub fn cell(tab: BrowserTab, code: Str, heading: Str) -> Text {
  row(tab, code)[tab.texts(css("thead th")).find(heading) else panic("there's no such column")]
}

pub fn questions(tab: BrowserTab) -> List<Text> {
  tab.click("Decide")
  tab.texts(css(".entry"))
}

// Fills in the open form for a course. `hours_field` is the label of its hours.
pub fn fill_in(tab: BrowserTab, code: Str, title: Str, hours_field: Str, amount: Str) {
  tab.type("Code", code)
  tab.type("Title", title)
  tab.type(hours_field, amount)
}

pub fn add_course(tab: BrowserTab, code: Str, title: Str, hours_field: Str, amount: Str) {
  tab.click("Add a course")
  fill_in(tab, code, title, hours_field, amount)
  tab.click("Save")
}

pub fn correct(tab: BrowserTab, code: Str, field: Str, text: Str) {
  tab.click("Edit {code}")
  tab.type(field, text)
  tab.click("Save")
}

// Goes to a screen to make a correction, and then shows Decide.
pub fn correct_on(tab: BrowserTab, screen: Str, code: Str, field: Str, text: Str) {
  tab.click(screen)
  correct(tab, code, field, text)
  tab.click("Decide")
}

pub fn remove(tab: BrowserTab, code: Str) {
  tab.click("Edit {code}")
  tab.click("Remove")
}

// Saves all three settings, and shows Decide.
pub fn set_policy(tab: BrowserTab, credit: Str = "None", grant: Str = "None", cap: Str = "") {
  tab.click("Degree")
  tab.click("Transfer policy")
  tab.type("Lowest grade for credit", credit)
  tab.type("Lowest grade for a grant", grant)
  tab.type("Cap in semester hours", cap)
  tab.click("Save")
  tab.click("Decide")
}

pub fn excuse(tab: BrowserTab, code: Str, reason: Str) {
  tab.click("Transcript")
  tab.click("Add an exception for {code}")
  tab.type("Reason for the statement", reason)
  tab.click("Save")
}

pub table Form | screen: Str  | opener: Str {
  new_past     | "transcript" | "Add a course"
  past         | "transcript" | "Edit ART 131"
  course       | "degree"     | "Edit CS 240"
  paste        | "degree"     | "Paste courses"
  details      | "degree"     | "Name and electives"
  policy       | "degree"     | "Transfer policy"
  by_hand      | "decide"     | "Match by hand"
  new_student  | "decide"     | "New student…"
  student      | "decide"     | "Change name or school…"
}

// The tab has to be on the form's screen.
pub fn open_form(tab: BrowserTab, form: Form) {
  if form is :new_student | :student { tab.click("Students") }
  tab.click(form.opener)
}

// The verdicts under "Decided so far", each with its note.
pub fn log(tab: BrowserTab) -> List<Text> { tab.texts(css(".log p")) }

// Types in a field, and presses Enter.
pub fn enter(tab: BrowserTab, field: Str, text: Str) {
  tab.type(field, text)
  tab.press("enter")
}

pub fn policy_shown(tab: BrowserTab) -> Text {
  tab.click("Degree")
  tab.texts(css(".policy")).join("")
}

pub fn exceptions_on_statement(tab: BrowserTab) -> List<Text> {
  tab.click("Statement")
  tab.texts(css(".exceptions li"))
}

// Fills in the open form for a match by hand.
pub fn propose(tab: BrowserTab, first: Str, second: Str, course: Str) {
  tab.type("Past course", first)
  tab.type("Together with", second)
  tab.type("Might count as", course)
  tab.click("Compare them")
}
