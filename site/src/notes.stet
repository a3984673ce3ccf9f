// The notes that have no verdict yet. They're saved apart from the students' files, so that typing
// one is no step for Undo, and doesn't have the queue worked out again.
import json { Json }
import storage
import ./cabinet
import ./rules/drafts { Drafts, Handover }

data Saved { by_student: Map<Int, Drafts> = Map() }
Saved is Json

live store = storage.slot("notes", Saved {})

// The open student's.
pub live drafts = @store.value.by_student.get(cabinet.open.id) else Drafts {}

pub fn change(make_change: pure fn(edit Drafts)) {
  id = cabinet.open.id
  @store.change(saved => make_change(edit saved.by_student.get_or_insert(id, Drafts {})))
}

pub fn hand_over(handover: Handover) {
  if handover != Handover {} { change(it => it.hand_over(handover)) }
}

pub fn forget(student: Int) {
  @store.change(saved => saved.by_student.retain((id, _) => id != student))
}
