// The program that's open, and its recording.
import json { Json }
import storage
import ../cases/cases
import ../debugger/document { Document }
import ../language/parser { parse }
import ../language/syntax { Program }
import ../running/statements { record }

// The programs that have been changed, by their addresses.
data Shelf { documents: Map<Text, Document> = Map() }
Shelf is Json

live shelf = storage.slot("hindsight", Shelf {})

pub live address = "bill"
pub live original = cases.all[0].source

live document = @shelf.value.documents.get(@address) else Document { source: @original }

pub live source = @document.source
pub live draft = @document.draft
pub live breakpoints = @document.breakpoints
pub live program = parse(@source) catch _ { Program {} }
pub live recording = record(@program)

pub var is_editing = false

fn change(make_change: pure fn(edit Document)) {
  (key, fresh) = (@address, Document { source: @original })
  @shelf.change(saved => make_change(edit saved.documents.get_or_insert(key, fresh)))
}

pub fn toggle_breakpoint(line: Int) { change(it => it.toggle_breakpoint(line)) }

pub fn set_condition(line: Int, condition: Str) { change(it => it.set_condition(line, condition)) }

pub fn begin_editing() { @is_editing = true }

pub fn keep_draft(text: Str) {
  change(it => it.draft = if text == it.source { none } else { text })
}

pub fn discard_draft() {
  change(it => it.draft = none)
  @is_editing = false
}

pub fn finish_editing(text: Str) {
  change(it => it.rewrite(text))
  @is_editing = false
}
