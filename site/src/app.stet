// The frame round every screen.
import browser
import icons { Icon }
import widgets/dialog
import widgets/tooltips
import ./cabinet
import ./desk
import ./keys
import ./views/decide { Decide }
import ./views/degree_courses { DegreeCourses }
import ./views/news_list { NewsList }
import ./views/past_courses { PastCourses }
import ./views/statement { Statement }
import ./views/student_menu { StudentMenu }

table Screen | label: Str {
  decide     | "Decide"
  transcript | "Transcript"
  degree     | "Degree"
  statement  | "Statement"
}

// The screen is in the query string, so that any host of plain files can serve each one.
view Page(screen: Screen = :decide) at "/" {
  <title>"{screen.label} · Transfer Credit Decisions"</title>
  <div class="shell" on.keydown={keys.press(event, screen == :decide)}>
    <header>
      <a class="brand" href="/"><Icon name={icons.merge}/>"Transfer Credit"</a>
      <nav>
        for other in Screen.all {
          <a href="/?screen={other.name}" aria-current={if other == screen { "page" }}>
            <ScreenIcon screen={other}/>
            {other.label}
          </a>
        }
      </nav>
      <div class="row tools">
        <UndoButtons/>
        <button
          class="ghost icon"
          aria-label="Help"
          data-tip="How it works"
          on.click={keys.show_help()}
        >
          <Icon name={icons.circle_question_mark}/>
        </button>
        <StudentMenu/>
      </div>
    </header>
    if cabinet.unreadable is some(text) { <UnreadableNotice text={text}/> }
    // The key closes any form when the student changes, so it can't be saved to the wrong one.
    <Body key={cabinet.open.id} screen={screen}/>
    <keys.Help/>
    <dialog.ConfirmDialog/>
    <NewsList is_deciding={screen == :decide and not desk.file.degree.courses.is_empty()}/>
    <tooltips.Tooltips/>
  </div>
}

view Body(screen: Screen) {
  match screen {
    :decide => <Decide/>
    :transcript => <PastCourses/>
    :degree => <DegreeCourses/>
    :statement => <Statement/>
  }
}

view UnreadableNotice(text: Str) {
  <div class="alert danger row unreadable" role="alert">
    <p>
      "The students that were saved in this browser can't be read, and any change here takes "
      "their place. Keep a copy, since they may be mended."
    </p>
    <button on.click={Files.download(File([copy text], "unreadable-students.json"))}>
      "Save what was there"
    </button>
  </div>
}

view ScreenIcon(screen: Screen) {
  match screen {
    :decide => <Icon name={icons.scale}/>
    :transcript => <Icon name={icons.book_open}/>
    :degree => <Icon name={icons.graduation_cap}/>
    :statement => <Icon name={icons.file_text}/>
  }
}

view UndoButtons() {
  <button
    class="ghost icon"
    aria-label="Undo"
    data-tip="Undo"
    disabled={not cabinet.can_undo}
    on.click={desk.undo()}
  >
    <Icon name={icons.undo_2}/>
  </button>
  <button
    class="ghost icon"
    aria-label="Redo"
    data-tip="Redo"
    disabled={not cabinet.can_redo}
    on.click={desk.redo()}
  >
    <Icon name={icons.redo_2}/>
  </button>
}
