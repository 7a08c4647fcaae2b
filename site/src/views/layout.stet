// Arranges the panels in resizable panes, or in one column on a narrow screen.
import icons { Icon }
import extra/panes { Pane, Panes }
import ../state/session
import ../state/workspace
import ./breakpoint_list { BreakpointList }
import ./console { OutputPanel }
import ./heap { ListsPanel }
import ./listing { Listing }
import ./stack { StackPanel }
import ./step { StepPanel }

const least_width_for_panes = 960

var window_size = Window.size()

task follow_window {
  loop {
    await Window.wait_for(["resize"])
    size = Window.size()

    // A phone's keyboard mustn't make the column scroll away from the box that it's for.
    is_keyboard = size.0 == @window_size.0
      and size.0 < least_width_for_panes
      and not Window.find(".breakpoint input:focus", "").is_empty()
    if not is_keyboard { @window_size = size }
  }
}

const columns = [
  Pane { label: "Program", least: 390 },
  Pane { label: "This step and output", least: 280 },
  Pane { label: "Memory", least: 240 },
]

const step_rows = [Pane { label: "Output", size: 116 }, Pane { label: "This step" }]
const memory_rows = [Pane { label: "Call stack" }, Pane { label: "Lists", size: 220 }]

pub view Debugger() {
  var column_widths = List<Int>()
  var step_heights = List<Int>()

  // This is none on a narrow screen, where a new size mustn't scroll the column to the program.
  live room_for_panes = if @window_size.0 < least_width_for_panes {
    none
  } else {
    some(@window_size)
  }

  task keep_line_in_view {
    restart on session.position, session.followed, @room_for_panes

    if session.step.line > 0 { Window.scroll_into_view("gutter-{session.step.line}") }
  }

  task keep_answer_in_view {
    restart on session.position,
      session.followed,
      session.follow_count,
      @window_size,
      @column_widths,
      @step_heights

    Window.scroll("step", 0, 0)
    if session.followed is none { return }
    Window.scroll("frames", 0, 0)
    Window.scroll("workings", 0, 0)

    // Each scrolls only as far as it must, so the last wins if there isn't room for them all.
    for id in ["step", "current-crumb", "top-of-workings"] { Window.scroll_into_view(id) }
  }

  if @room_for_panes is none {
    <div class="one-column">
      <OutputPanel/><StepPanel/><ProgramPanel/><StackPanel/><ListsPanel/>
    </div>
  } else {
    <Panes panes={columns} sizes={edit @column_widths}>
      view pane(column) {
        match column {
          0 => <ProgramPanel/>
          1 => <Panes is_stacked panes={step_rows} sizes={edit @step_heights}>
            view pane(row) {
              if row == 0 { <OutputPanel/> } else { <StepPanel/> }
            }
          </Panes>
          else => <Panes is_stacked panes={memory_rows}>
            view pane(row) {
              if row == 0 { <StackPanel/> } else { <ListsPanel/> }
            }
          </Panes>
        }
      }
    </Panes>
  }
}

view ProgramPanel() {
  <section class="panel" aria-label="Program">
    <header>
      <h2>"Program"</h2>
      <button class="small end" on.click={workspace.begin_editing()}>
        <Icon name={icons.pencil}/>
        if workspace.draft is none { "Edit" } else { "Go on editing" }
      </button>
    </header>
    <Listing/>
    <BreakpointList/>
  </section>
}
