// The program that's open, and its recording.
import json { Json }
import router
import storage
import ../cases/addresses { case_at }
import ../cases/shared_work { SharedWork, shared_work }
import ../debugger/boxes { BoxKind }
import ../debugger/document { Document }
import ../debugger/output { printed_text }
import ../debugger/why_not { dimmed_lines }
import ../language/flowchart { Flowchart }
import ../language/parser { parse }
import ../language/syntax { Program }
import ../running/statements { record }

// The programs that have been changed, by their addresses.
data Shelf { documents: Map<Text, Document> = Map() }
Shelf is Json

live shelf = storage.slot("hindsight", Shelf {})

pub live case = case_at(router.fragment())

live document = @shelf.value.documents.get(@case.id) else Document { source: @case.source }

pub live source = @document.source
pub live draft = @document.draft
pub live latest_text = @draft else @source
pub live breakpoints = @document.breakpoints
pub live notice = @document.notice
pub live program = parse(@source) catch _ { Program {} }
pub live recording = record(@program)
pub live chart = Flowchart(@program)
pub live dimmed = dimmed_lines(@program, @recording)

pub live is_solved = @case.expected is some(lines)
  and @recording.problem is none
  and @recording.output.size == lines.size
  and printed_text(@recording) == lines

// This parses each saved link, so it waits for the menu to open and doesn't follow every save.
pub fn changed_shares() -> List<SharedWork> { shared_work(@shelf.value.documents) }

// The address of the program whose editor is open.
var editing: Text? = none

pub live is_editing = @editing == @case.id

fn change(make_change: pure fn(edit Document)) {
  (key, fresh) = (@case.id, Document { source: @case.source })
  @shelf.change(saved => make_change(edit saved.documents.get_or_insert(key, fresh)))
}

pub fn toggle_breakpoint(line: Int) { change(it => it.toggle_breakpoint(line)) }

pub fn set_box(line: Int, kind: BoxKind, text: Str) { change(it => it.set_box(line, kind, text)) }

pub fn begin_editing() { @editing = @case.id }

pub fn keep_draft(text: Str) {
  change(it => it.draft = if text == it.source { none } else { text })
}

pub fn discard_draft() {
  change(it => it.draft = none)
  @editing = none
}

pub fn finish_editing(text: Str) {
  change(it => it.rewrite(text))
  @editing = none
}

pub fn dismiss_notice() { change(it => it.notice = []) }

// The address of the program that was opened last.
var opened: Text? = none

task drop_notice_on_leaving {
  restart on @case.id

  if @opened is some(left) and @shelf.value.documents.get(left)?.notice.is_empty() == false {
    @shelf.change(saved => if edit saved.documents.get(left) is some(it) { it.notice = [] })
  }

  @opened = @case.id
}
