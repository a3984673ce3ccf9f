// The students' files, which are saved in the browser, and the one of them that's open.
import json { Json }
import storage
import extra/undo
import ./rules/casefile { Casefile }
import ./rules/drafts { Handover }
import ./sample

pub data Folder { key id: Int, file: Casefile }

data Saved { folders: List<Folder>, next_id: Int, last_opened: Int } where folders.size >= 1
Saved is Json { is_saved = true }

// The open file at one time, and what the change that led to it did with the notes.
data Version { file: Casefile, handover: Handover }

var history = undo.History<Version>.new(max_steps: 200)
var last_handover = Handover {}

// After another tab's change, Undo would erase it.
live store = storage.slot("students", first_visit(), on.outside_change: @history.clear())

// Each tab keeps its own, so that a student is never switched under the adviser's hand.
var wanted_id = @store.value.last_opened

pub live folders = @store.value.folders
pub live open = @folders.first_where(folder => folder.id == @wanted_id) else @folders[0]
pub live can_undo = @history.can_undo()
pub live can_redo = @history.can_redo()

// What was saved, if it couldn't be read. It's held here since the next change saves over it.
pub var unreadable: Text? = none

task hold_unreadable {
  run while @store.is_unreadable

  @unreadable = Storage.get(:local, "students")
}

fn first_visit() -> Saved {
  Saved { folders: [Folder { id: 1, file: sample.casefile() }], next_id: 2, last_opened: 1 }
}

pub fn switch_to(id: Int) {
  @wanted_id = id
  @history.clear()
  @store.change(saved => saved.last_opened = id)
}

pub fn add(file: Casefile) {
  switch_to(@store.change(saved => {
    saved.folders.push(Folder { id: saved.next_id, file })
    saved.next_id += 1
    saved.next_id - 1
  }))
}

// The sample comes back if no other student is left.
pub fn delete(id: Int) {
  @store.change(saved => {
    var kept = saved.folders.filter(folder => folder.id != id)
    if kept.is_empty() {
      kept.push(Folder { id: saved.next_id, file: sample.casefile() })
      saved.next_id += 1
    }

    saved.folders = kept
  })

  switch_to(@open.id)
}

// Changes the open file, as one step that can be undone. The change returns what has to be done
// with the notes, which is passed on, and kept for Undo and Redo.
pub fn change<E>(make_change: pure fn(edit Casefile) -> Handover fails E) -> Handover fails E {
  before = current_version()
  handover = write(make_change)
  if @open.file != before.file {
    @history.record(before)
    @last_handover = handover
  }

  handover
}

// These two return what has to be done with the notes, or none if there's no step to take.
pub fn undo_change() -> Handover? {
  var version = current_version()
  if not @history.undo(edit version) { return none }
  undone = @last_handover.reversed()
  put_back(version)
  undone
}

pub fn redo_change() -> Handover? {
  var version = current_version()
  if not @history.redo(edit version) { return none }
  put_back(version)
  version.handover
}

fn current_version() -> Version { Version { file: @open.file, handover: @last_handover } }

fn put_back(version: Version) {
  @last_handover = write(file => {
    file = copy version.file
    version.handover
  })
}

// It does nothing if another tab has just deleted the student.
fn write<E>(make_change: pure fn(edit Casefile) -> Handover fails E) -> Handover fails E {
  id = @open.id
  @store.change(saved => {
    at = saved.folders.find_where(folder => folder.id == id) else return Handover {}
    make_change(edit saved.folders[at].file)
  })
}
