// Where the program is written, beside a guide to the language.
import icons { Icon }
import extra/code_view
import widgets/dialog
import ../language/parser { first_error }
import ../state/workspace
import ./guide { LanguageGuide }

pub view Editor() {
  var text: Text = workspace.latest_text
  live error = first_error(@text)
  live marks: List<code_view.Mark> = match @error {
    some(found) => [
      code_view.Mark { line: found.line, start: 0, end: @text.lines()[found.line - 1].size },
    ]
    none => []
  }

  task keep_draft {
    restart on @text

    // Text that came from another tab isn't saved again, since that tab may have gone on typing.
    if @text != workspace.latest_text { workspace.keep_draft(@text) }
  }

  task follow_other_tabs {
    restart on workspace.latest_text

    @text = workspace.latest_text
  }

  fn finish() {
    if @error is none { workspace.finish_editing(@text) }
  }

  action discard() {
    skip if running

    if @text != workspace.source {
      is_sure =
        await dialog.confirm("Discard what you've typed?", accept: "Discard", is_destructive: true)
      if not is_sure { return }
    }

    workspace.discard_draft()
  }

  <div class="editor">
    <section class="panel" aria-label="Editor">
      <header>
        <h2>"Program"</h2>
        <button class="ghost small end" on.click={discard()}>"Discard changes"</button>
        <button
          class="primary small"
          data-tip="Or press Ctrl+Enter"
          disabled={@error is not none}
          on.click={finish()}
        >
          <Icon name={icons.play}/>"Run it"
        </button>
      </header>
      <div class="panel-body">
        // Pebble's keywords and comments are nearly all Python's, so it borrows those colors.
        <code_view.CodeField
          aria-label="Your program"
          autofocus
          language="python"
          value={edit @text}
          marks={@marks}
          on.keydown={if event.key == "Enter" and (event.ctrl or event.meta) { finish() }}
        />
      </div>
      <p class="verdict" class.wrong={@error is not none} role="status">
        if @error is some(found) { "Line {found.line}: {found.message}" } else { "Ready to run." }
      </p>
    </section>
    <LanguageGuide/>
  </div>
}
