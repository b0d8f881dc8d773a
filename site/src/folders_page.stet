// The list of jobs for the cabinets, and a drawing of where every sheet goes.
import ./decisions
import ./desk
import ./rules/folders
import ./rules/threads { Bar }

const drawing_width = 420
const left_edge = 130
const right_edge = 245
const letter_width = 6

pub view Folders() {
  live waiting = folders.waiting(desk.revision)

  if desk.jobs.is_empty() {
    <p class="muted">"There's nothing to relabel or move."</p>
  } else {
    <ol class="jobs">
      for at, job in desk.jobs key at { <li>{job.text()}</li> }
    </ol>
    <button class="done" on.click={decisions.finish_jobs()}>"Mark all as done"</button>
  }
  if not @waiting.is_empty() {
    <p class="waiting"><strong>"Waiting for a name: "</strong> {folders.labels_of(@waiting)}</p>
  }
  if not desk.revision.specimens.is_empty() { <Threads/> }
}

view Threads() {
  live drawing = threads.lay_out(desk.revision)

  middle = (left_edge + right_edge) / 2

  <figure>
    <div class="sides"><strong>"Folders today"</strong> <strong>"Your species"</strong></div>
    <svg
      viewBox="0 0 {drawing_width} {@drawing.height}"
      role="img"
      aria-label="Each sheet's way from its folder to its species"
    >
      for it in @drawing.threads {
        <path
          class.is-type={it.is_type}
          class.changes={it.changes}
          d="M {left_edge} {it.from_y} C {middle} {it.from_y} {middle} {it.to_y} {right_edge} {it.to_y}"
          data-tip={it.label}
        />
      }
      <g class="from" text-anchor="end">
        for bar in @drawing.folders {
          <Labeled bar={bar} x={left_edge - 3} text_x={left_edge - 8}/>
        }
      </g>
      <g class="to">
        for bar in @drawing.species {
          <Labeled bar={bar} x={right_edge} text_x={right_edge + 8}/>
        }
      </g>
    </svg>
    <figcaption>
      "Each thread is a sheet, and the red ones are types. Threads meet at a lump, and part at a split. The faint ones need no work."
    </figcaption>
  </figure>
}

// A title that's too long for its margin is squeezed to fit.
view Labeled(bar: Bar, x: Int, text_x: Int) {
  room = min(text_x, drawing_width - text_x)
  squeezed: Int? = if bar.title.char_count() * letter_width > room { room } else { none }

  <rect x={x} y={bar.top} width="3" height={bar.height} rx="1"/>
  <text
    x={text_x}
    y={bar.top + bar.height / 2}
    textLength={squeezed}
    lengthAdjust="spacingAndGlyphs"
  >
    {bar.title}
  </text>
}
