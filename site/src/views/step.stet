// Draws the current step's narration, with each value that feeds it ready to be followed.
import ../debugger/explanation { distinct }
import ../debugger/narration { Remark }
import ../debugger/output { line_text }
import ../history/writes { Reading, Write }
import ../state/session
import ../state/workspace
import ./chips { Chip, ValueText }
import ./reason { RanBecause }
import ./trail_list { TrailList }

pub view StepPanel() {
  <section class="panel" id="step" aria-label="This step" tabindex="-1">
    <header>
      <h2>
        if session.followed is none { "This step" } else { "Where it came from" }
      </h2>
      if session.step.line > 0 {
        <small>"Line {session.step.line}, in {session.frames[0].title}"</small>
      }
    </header>
    <div class="panel-body step" id="workings">
      <div id="top-of-workings"></div>
      <RemarkView remark={session.narration.above}/>
      for write in session.narration.workings { <Working id={write}/> }
      <RemarkView remark={session.narration.below}/>
    </div>
    <RanBecause/>
    <TrailList/>
  </section>
}

view RemarkView(remark: Remark?) {
  said = remark else return

  match said {
    :not_begun => <p class="lead">"Nothing has run yet. Press Step into to begin."</p>
    :finished => <Finished/>
    :stopped(problem) => <div class="working problem">
      <h3>"The program stopped here"</h3>
      <p>{problem.message}</p>
      <Readings title="Values involved" readings={problem.clues}/>
    </div>
    :back_from(call, answer) => <p class="returned">
      "Back from " <code>{workspace.recording.calls[call].title}</code>
      if answer is some(write) {
        " with " <Chip write={write} label="Returned" placing={:hidden}/>
      }
    </p>
    :makes_nothing => <p class="lead">"This line is about to run. It makes no new value."</p>
    :about_to_run => <p class="lead">"This line is about to run."</p>
    :calls(call) => <p class={if session.followed is none { "lead" } else { "heading" }}>
      "It calls " <code>{workspace.recording.calls[call].title}</code>
    </p>
    :prints(index) => <p class="heading">
      "It prints the line "
      <code>"“{line_text(workspace.recording, workspace.recording.output[index])}”"</code>
    </p>
    :from_text(ends_chain) => <p class="note">
      "This comes straight from the program's text"
      if ends_chain { ", so the chain ends here." } else { "." }
    </p>
  }
}

view Finished() {
  <p class="lead">"The program has finished, and every step was recorded."</p>
  if not workspace.is_solved and workspace.case.expected is some(lines) {
    <div class="working">
      <p class="note">"It should have printed"</p><samp>{lines.join("\n")}</samp>
    </div>
  }
  <p class="note">
    "Click any boxed value to travel back to the line that made it. Or go backward with the buttons below."
  </p>
}

view Working(id: Int) {
  write = workspace.recording.ledger.writes.get(id) else return

  <div class="working" class.followed={session.followed is not none}>
    <h3><Subject write={write}/> <span class="result"><ValueText value={write.value}/></span></h3>
    <p class="formula">
      for index, term in write.working.terms key index {
        match term {
          :text(text) => <span>{text}</span>
          :reading(reading) => <Chip write={reading.write} label={reading.label} placing={:above}/>
        }
      }
    </p>
    <Readings title="Looked up with" readings={write.working.pickers}/>
    <RemarkView remark={session.narration.inside}/>
  </div>
}

view Subject(write: Write) {
  match write.cell {
    :variable(call, _) if call != session.step.call => {
      "The new call's " <code>{write.label}</code> " starts as "
    }
    :variable(_, _) | :slot(_, _) | :length(_) => { <code>{write.label}</code> " becomes " }
    :returned(_) => { <code>{write.label}</code> " returns " }
    :decision => "The test comes out "
    :output => "It prints "
  }
}

view Readings(title: Str, readings: [Reading]) {
  if readings.is_empty() { return }
  <p class="readings">
    <span class="note">{title}</span>
    for reading in distinct(readings) key reading.write {
      <Chip write={reading.write} label={reading.label} placing={:beside}/>
    }
  </p>
}
