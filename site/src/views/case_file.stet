// The menu of programs, and the story of the one that's open.
import icons { Icon }
import router
import widgets/dialog
import widgets/menus
import ../cases/cases
import ../state/workspace

pub view CaseMenu() {
  <menus.Menu>
    view label() { <Icon name={icons.bug}/> "Programs" }
    for case in cases.all { <CaseItem address={case.id} name={case.title}/> }
    <hr/>
    <CaseItem address={cases.own.id} name={cases.own.title}/>
    for work in workspace.changed_shares() { <CaseItem address={work.address} name={work.name}/> }
  </menus.Menu>
}

view CaseItem(address: Str, name: Str) {
  <menus.RadioItem checked={address == workspace.case.id} on.click={open(address)}>
    {name}
  </menus.RadioItem>
}

fn open(address: Str) { router.push("#{address}") }

pub view CaseFile() {
  <section class="case" class.solved={workspace.is_solved} aria-label="About this program">
    <p>
      <strong>{workspace.case.title}</strong>
      if workspace.is_solved {
        "Solved! It now prints what it should."
      } else {
        "{workspace.case.story}"
      }
    </p>
    if workspace.source != workspace.case.source and not workspace.is_editing {
      <button class="ghost small" on.click={restore()}>"Restore the original"</button>
    }

    if workspace.is_solved {
      <button class="primary small" on.click={open(cases.after(workspace.case).id)}>
        "Next program"
      </button>
    } else if workspace.case.hint is some(hint) {
      <menus.Popover class="ghost small" popup_label="A hint">
        view label() { <Icon name={icons.lightbulb}/> "Hint" }
        <p>"{hint} Press Edit to mend it."</p>
      </menus.Popover>
    }
  </section>
}

action restore() {
  skip if running

  if await dialog.confirm(
    "Restore the original program?",
    detail: "Your changes to it will be lost.",
    accept: "Restore",
    is_destructive: true,
  ) {
    workspace.finish_editing(workspace.case.source)
  }
}
