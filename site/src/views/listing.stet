// The program's text, with the line that's about to run.
import ../language/tokens { tokenize }
import ../state/session
import ../state/workspace

pub view Listing() {
  <ol class="listing" aria-label="Program">
    for index, text in workspace.source.lines() key index { <Line line={index + 1} text={text}/> }
  </ol>
}

view Line(line: Int, text: Str) {
  live is_current = session.step.line == line

  <li id="line-{line}" aria-current={if @is_current { some("step") } else { none }}>
    <span class="gutter">"{line}"</span>
    <code>
      for index, token in tokenize(text) key index {
        <span class="token-{token.kind.name}">{token.text}</span>
      }
    </code>
  </li>
}
