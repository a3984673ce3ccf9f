// The menu for choosing, adding, saving and deleting students.
import browser
import icons { Icon }
import json
import widgets/dialog
import widgets/menus { Menu, MenuItem, RadioItem }
import ../cabinet
import ../desk
import ../notes
import ./student_forms { NewStudentForm, RenameForm }

type Open = nothing | new_student | rename

pub view StudentMenu() {
  var open = Open.nothing

  <Menu class="ghost students" aria-label="Students">
    view label() {
      <Icon name={icons.users}/>
      <span class="wide-only">"Students"</span>
      <Icon name={icons.chevron_down}/>
    }
    for folder in cabinet.folders {
      <RadioItem checked={folder.id == cabinet.open.id} on.click={cabinet.switch_to(folder.id)}>
        {folder.file.student}
      </RadioItem>
    }
    <hr/>
    <MenuItem on.click={@open = :new_student}>"New student…"</MenuItem>
    <MenuItem on.click={@open = :rename}>"Change name or school…"</MenuItem>
    <MenuItem on.click={download()}>"Save to a file"</MenuItem>
    <MenuItem on.click={confirm_deletion()}>"Delete this student…"</MenuItem>
  </Menu>
  match @open {
    :nothing => {}
    :new_student => <NewStudentForm on.close={@open = :nothing}/>
    :rename => <RenameForm key={cabinet.open.id} on.close={@open = :nothing}/>
  }
}

fn download() {
  Files.download(File([json.encode(desk.file)], "{desk.file.student}.json"))
}

action confirm_deletion() {
  skip if running

  id = cabinet.open.id
  is_sure = await dialog.confirm(
    "Delete {desk.file.student}?",
    detail: "Their transcript, verdicts and copy of the degree will go. This can't be undone.",
    accept: "Delete",
    is_destructive: true,
  )
  if is_sure {
    cabinet.delete(id)
    notes.forget(id)
  }
}
