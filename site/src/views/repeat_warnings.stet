// Warns of a code that's listed in two spellings, which a student may have been saved with.
import ../desk
import ../rules/names { Code }
import ../words

pub view RepeatWarnings() {
  <Warnings codes={desk.file.transcript.codes()} place="on the transcript"/>
  <Warnings codes={desk.file.degree.codes()} place="in the degree"/>
}

view Warnings(codes: List<Code>, place: Str) {
  for at, spellings in names.repeats(codes) key at {
    <p class="alert warning repeat">
      "{words.series(spellings)} {place} may be one course, whose hours are counted more than once. "
      "Remove one, or give it another code."
    </p>
  }
}
