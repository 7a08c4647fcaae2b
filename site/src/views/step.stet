// Shows the working of the current step, with each value that feeds it ready to be followed.
import ../debugger/explanation { bare_call, distinct, makes_nothing, returned_call }
import ../debugger/inspection { memory_at }
import ../debugger/output { line_text }
import ../history/writes { Reading, Write }
import ../state/session
import ../state/workspace
import ./chips { Chip, ValueText }
import ./reason { RanBecause }
import ./trail_list { TrailList }

live call_without_workings = bare_call(workspace.recording, session.position)

pub view StepPanel() {
  <section class="panel" id="step" aria-label="This step" tabindex="-1">
    <header>
      <h2>
        if session.followed is none { "This step" } else { "Where it came from" }
      </h2>
      if session.step.line > 0 {
        <small>"Line {session.step.line}, in {session.frames[0].title}"</small>
      }
    </header>
    <div class="panel-body step" id="workings">
      <div id="top-of-workings"></div>
      match session.step.kind {
        :start => <p class="lead">"Nothing has run yet. Press Step into to begin."</p>
        :finish => <Ending/>
        :line | :resume => {
          <Heading/>
          for write in session.explanation.writes { <Working id={write}/> }
          if session.followed is none and @call_without_workings is some(made) {
            <p class="lead">"It calls " <code>{workspace.recording.calls[made].title}</code></p>
          }
          if session.followed is some(:call(_) | :output(_)) { <DeadEnd/> }
        }
      }
    </div>
    <RanBecause/>
    <TrailList/>
  </section>
}

// What the workings alone don't say.
view Heading() {
  match session.followed {
    none => if returned_call(workspace.recording, session.position) is some(call) {
      <Returned call={call}/>
    } else if makes_nothing(workspace.recording, session.position) {
      <p class="lead">"This line is about to run. It makes no new value."</p>
    } else if session.explanation.writes.is_empty() and @call_without_workings is none {
      <p class="lead">"This line is about to run."</p>
    }
    some(:call(call)) => <p class="heading">
      "It calls " <code>{workspace.recording.calls[call].title}</code>
    </p>
    some(:output(index)) => <p class="heading">
      "It prints the line "
      <code>"“{line_text(workspace.recording, workspace.recording.output[index])}”"</code>
    </p>
    some(:write(_)) => {}
  }
}

// Says so if nothing fed what's being followed. Its step's reason may still lead on.
view DeadEnd() {
  if not session.explanation.inputs.is_empty() { return }
  <p class="note">
    "This comes straight from the program's text"
    if session.reason is none { ", so the chain ends here." } else { "." }
  </p>
}

view Ending() {
  if workspace.recording.problem is some(problem) {
    <div class="working problem">
      <h3>"The program stopped here"</h3>
      <p>{problem.message}</p>
      <Readings title="Values involved" readings={problem.clues}/>
    </div>
  } else {
    <p class="lead">"The program has finished, and every step was recorded."</p>
    if not workspace.is_solved and workspace.case.expected is some(lines) {
      <div class="working">
        <p class="note">"It should have printed"</p><samp>{lines.join("\n")}</samp>
      </div>
    }
    <p class="note">
      "Click any boxed value to travel back to the line that made it. Or go backward with the buttons below."
    </p>
  }
}

view Returned(call: Int) {
  title = workspace.recording.calls[call].title

  <p class="returned">
    "Back from " <code>{title}</code>
    if memory_at(workspace.recording, session.position).origin(:returned(call)) is some(write) {
      " with " <Chip write={write} label="Returned" placing={:hidden}/>
    }
  </p>
}

view Working(id: Int) {
  write = workspace.recording.ledger.writes.get(id) else return

  <div class="working" class.followed={session.followed is not none}>
    <h3><Subject write={write}/> <span class="result"><ValueText value={write.value}/></span></h3>
    <p class="formula">
      for index, term in write.working.terms key index {
        match term {
          :text(text) => <span>{text}</span>
          :reading(reading) => <Chip write={reading.write} label={reading.label} placing={:above}/>
        }
      }
    </p>
    <Readings title="Looked up with" readings={write.working.pickers}/>
    if session.followed == :write(id) { <DeadEnd/> }
  </div>
}

view Subject(write: Write) {
  match write.cell {
    :variable(call, _) if call != session.step.call => {
      "The new call's " <code>{write.label}</code> " starts as "
    }
    :variable(_, _) | :slot(_, _) | :length(_) => { <code>{write.label}</code> " becomes " }
    :returned(_) => { <code>{write.label}</code> " returns " }
    :decision => "The test comes out "
    :output => "It prints "
  }
}

view Readings(title: Str, readings: [Reading]) {
  if readings.is_empty() { return }
  <p class="readings">
    <span class="note">{title}</span>
    for reading in distinct(readings) key reading.write {
      <Chip write={reading.write} label={reading.label} placing={:beside}/>
    }
  </p>
}
