// The two tables of the credit statement.
import fields
import extra/data_table { column }
import ../desk
import ../rules/accounts { Account }
import ../rules/hours { Hours }
import ../rules/names { Code }
import ../rules/rulings { Ruling, Verdict }
import ../rules/transcript { PastCourse }

data CreditRow { id: Text, counts_as: Text, from: Text, hours: Hours, remarks: Text }
CreditRow is fields.Fields

data AccountRow {
  course: Text,
  grade: Text,
  earned: Text,
  converted: Hours,
  granted: Hours,
  general: Hours,
  over_cap: Hours,
  no_credit: Hours,
  undecided: Hours,
}

AccountRow is fields.Fields

pub view CreditTable() {
  live rows = credit_rows(:grant) + credit_rows(:general)
  live columns = [
    column("counts_as", "Counts as", sortable: false, width: 210, cell_class: "wrap"),
    column("from", "From", sortable: false, width: 160, cell_class: "wrap"),
    column("hours", "Hours", sortable: false, width: 80),
    column("remarks", "Remarks", sortable: false, cell_class: "wrap"),
  ]
  live table = data_table.table(@rows, row => row.id, @columns, is_paged: false)

  <data_table.Table
    table={@table}
    label="Credit awarded"
    empty="No credit has been awarded."
    class="credits"
  />
}

// The credit of one kind, less any that's over the cap, so that it adds up to that kind's total.
fn credit_rows(verdict: Verdict) -> List<CreditRow> {
  credits = desk.ledger.in_force
    .filter(ruling => ruling.verdict == verdict)
    .sorted_by(ruling => ruling.question.course else "")
  var rows = List.filled_by(credits.size, at => credit_row(at, credits[at]))
  var over = List<(Code, Hours)>()
  for at, account in desk.accounts {
    amount = if verdict == :grant { account.granted_over } else { account.general_over }
    if amount > 0 { over.push((desk.file.transcript.courses[at].code, amount)) }
  }

  if not over.is_empty() {
    rows.push(CreditRow {
      id: "{verdict.name} over the cap",
      counts_as: "Over the cap",
      from: over.map(((code, amount)) => source(code, amount)).join("\n"),
      hours: -over.sum(it => it.1),
      remarks: if verdict == :grant {
        "Taken from grants. Their courses are still met."
      } else {
        "Taken from general credit."
      },
    })
  }

  rows
}

fn source(code: Str, amount: Hours) -> Text { "{code} ({hours.figure(amount)})" }

fn credit_row(position: Int, ruling: Ruling) -> CreditRow {
  question = ruling.question
  var counts_as = "General credit", remarks = List<Text>()
  if question.course is some(code) and desk.file.degree.find(code) is some(course) {
    if ruling.verdict == :grant {
      counts_as = "{code} {course.title}"
      gaps = rulings.missing_topics(course, question.parts(), desk.file.transcript)
      if not gaps.is_empty() { remarks.push("Not covered: {names.list_topics(gaps)}.") }
      shortfall = course.hours - question.hours()
      if shortfall > 0 { remarks.push("Short by {hours.phrase(shortfall)}.") }
    } else {
      remarks.push("Not counted as {code}.")
    }
  }

  if not ruling.note.is_empty() { remarks.push(ruling.note) }
  CreditRow {
    id: "{ruling.verdict.name} {position}",
    counts_as,
    from: question.draws.map(draw => source(draw.from, draw.hours)).join("\n"),
    hours: question.hours(),
    remarks: remarks.join(" "),
  }
}

pub view AccountTable() {
  live rows = List.filled_by(
    desk.accounts.size,
    at => account_row(desk.file.transcript.courses[at], desk.accounts[at]),
  )
  live columns = [
    column("course", "Past course", sortable: false, cell_class: "wrap"),
    column("grade", "Grade", sortable: false, width: 64, cell_class: "grade"),
    column("earned", "Earned", sortable: false, width: 104),
    column("converted", "Worth", sortable: false, width: 64),
    column("granted", "Courses", sortable: false, width: 76),
    column("general", "General", sortable: false, width: 76),
    column("over_cap", "Over cap", sortable: false, width: 80),
    column("no_credit", "No credit", sortable: false, width: 80),
    column("undecided", "Undecided", sortable: false, width: 96),
  ].filter(it => it.field != "over_cap" or desk.file.degree.policy.cap is not none)
  live table = data_table.table(@rows, row => row.course, @columns, is_paged: false)

  <data_table.Table
    table={@table}
    label="Past hours"
    empty="There are no past courses."
    class="accounts"
    cards={false}
  >
    view cell(row, field) {
      text = @table.cell_text(row, field)
      if text == "0.00" and field != "grade" { <span class="muted">"–"</span> } else { {text} }
    }
  </data_table.Table>
}

fn account_row(past: PastCourse, account: Account) -> AccountRow {
  AccountRow {
    course: "{past.code} {past.title}",
    grade: if names.looks_blank(past.grade) { "None" } else { past.grade },
    earned: "{hours.figure(past.earned)} {past.calendar.name}",
    converted: past.converted(),
    granted: account.granted,
    general: account.general,
    over_cap: account.over_cap(),
    no_credit: account.no_credit,
    undecided: account.undecided,
  }
}
