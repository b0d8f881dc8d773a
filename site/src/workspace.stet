// The bench and its results. They're side by side where there's room, and otherwise in tabs.
import extra/panes { Pane, Panes }
import widgets/tabs
import ./checklist_page { Checklist, Pairings }
import ./desk
import ./dock { Dock }
import ./folders_page { Folders }
import ./outline { Outline }

table Section | title: Str {
  outline     | "Outline"
  checklist   | "Checklist"
  pairings    | "Pairings"
  folders     | "Folders"
}

const least_width_for_panes = 900

const layout = [
  Pane { label: "Outline", least: 500 },
  Pane { label: "Results", size: 430, least: 340, collapses: true },
]

var has_room = Window.size().0 >= least_width_for_panes
var chosen = Section.outline

task follow_window {
  loop {
    await Window.wait_for(["resize"])
    @has_room = Window.size().0 >= least_width_for_panes
  }
}

pub view Workspace() {
  if @has_room {
    <Panes panes={layout}>
      view pane(index) {
        if index == 0 {
          <Bench/>
        } else {
          <Sections offered={Section.all.filter(it => it != :outline)}/>
        }
      }
    </Panes>
  } else {
    <Sections offered={Section.all}/>
  }
}

// The tabindex keeps the focus nearby when a move takes away the control that had it.
view Bench() {
  <div class="bench" tabindex="-1">
    <Outline/>
    <Dock/>
  </div>
}

view Sections(offered: [Section]) {
  live shown = if offered.has(@chosen) { @chosen } else { Section.checklist }

  <div class="sections">
    <tabs.Tabs
      id="sections"
      aria-label="Sections"
      items={offered}
      selected={@shown}
      on.select={@chosen = value}
    >
      view label(section) {
        {section.title}
        if work_in(section) > 0 { " " <span class="badge warning">{work_in(section)}</span> }
      }
    </tabs.Tabs>
    <tabs.Panel id="sections" class="panel" key={@shown}>
      match @shown {
        :outline => <Bench/>
        :checklist => <div class="result"><Checklist/></div>
        :pairings => <div class="result"><Pairings/></div>
        :folders => <div class="result"><Folders/></div>
      }
    </tabs.Panel>
  </div>
}

fn work_in(section: Section) -> Int {
  match section {
    :outline | :checklist => 0
    :pairings => desk.pairings.size
    :folders => desk.jobs.size
  }
}
