// Arranges the panels in resizable panes, or in one column on a narrow screen.
import icons { Icon }
import extra/panes { Pane, Panes }
import ../state/workspace
import ./breakpoint_list { BreakpointList }
import ./console { OutputPanel }
import ./heap { ListsPanel }
import ./listing { Listing }
import ./stack { StackPanel }
import ./step { StepPanel }

const least_width_for_panes = 960

var window_width = Window.size().0

task follow_window {
  loop {
    await Window.wait_for(["resize"])
    @window_width = Window.size().0
  }
}

const columns = [
  Pane { label: "Program", least: 300 },
  Pane { label: "This step and output", least: 280 },
  Pane { label: "Memory", size: 370, least: 240 },
]

pub view Debugger() {
  if @window_width < least_width_for_panes {
    <div class="one-column">
      <OutputPanel/><StepPanel/><ProgramPanel/><StackPanel/><ListsPanel/>
    </div>
  } else {
    <Panes panes={columns}>
      view pane(column) {
        match column {
          0 => <ProgramPanel/>
          1 => <Stacked top_label="This step" bottom_label="Output" bottom_size={150}>
            view top() { <StepPanel/> }
            view bottom() { <OutputPanel/> }
          </Stacked>
          else => <Stacked top_label="Call stack" bottom_label="Lists" bottom_size={190}>
            view top() { <StackPanel/> }
            view bottom() { <ListsPanel/> }
          </Stacked>
        }
      }
    </Panes>
  }
}

view Stacked(top_label: Str, bottom_label: Str, bottom_size: Int, top: view(), bottom: view()) {
  <Panes
    is_stacked
    panes={[Pane { label: top_label, least: 120 }, Pane { label: bottom_label, size: bottom_size }]}
  >
    view pane(row) {
      if row == 0 { top() } else { bottom() }
    }
  </Panes>
}

view ProgramPanel() {
  <section class="panel" aria-label="Program">
    <header>
      <h2>"Program"</h2>
      <button class="small end" on.click={workspace.begin_editing()}>
        <Icon name={icons.pencil}/>
        if workspace.draft is none { "Edit" } else { "Go on editing" }
      </button>
    </header>
    <Listing/>
    <BreakpointList/>
  </section>
}
