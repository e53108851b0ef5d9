// The backstage timetable, with a row for each assistant, each oven and the side.
import ../format
import ../rules/episode { Draft }
import ../rules/readiness { Readiness }
import ../rules/steps { Station }
import ../rules/timetable { Job, prep_seconds }
import ./bars { Bar, TappedBar, bar_row }

// One row of the chart. `name` is unique on the page.
data Lane { key name: HtmlName, label: Text, jobs: List<(Job, Readiness)> }

pub view PrepChart(draft: Draft) {
  live length = max(prep_seconds, draft.timetable.finish())
  live lanes = lanes_of(draft)

  <h3>"The eight hours before"</h3>
  <div class="chart">
    for lane in @lanes { <LaneRow lane={lane} length={@length}/> }
    <div class="hours" class.squeezed={@length > 2 * prep_seconds} aria-hidden="true">
      for hours in [8, 6, 4, 2] {
        <span style.left="{percent(prep_seconds - hours * 3600, @length)}%">"−{hours} h"</span>
      }
      <i style.right="{percent(@length - prep_seconds, @length)}%"></i>
      <strong style.right="{percent(@length - prep_seconds, @length)}%">"On air"</strong>
    </div>
  </div>
  <p class="note">
    "Assistants fetch, weigh and wash up, so they're far slower than the host. An oven holds one copy at a time, and takes 45 minutes to heat for each."
  </p>
}

fn percent(seconds: Int, length: Int) -> F64 { 100.0 * F64(seconds) / F64(length) }

fn lanes_of(draft: Draft) -> List<Lane> {
  (kitchen, places) = (draft.timetable.kitchen, max(draft.timetable.places_on_the_side(), 1))
  List.filled_by(kitchen.assistants, number => lane_at(draft, :hands, number))
    + List.filled_by(kitchen.ovens, number => lane_at(draft, :oven, number))
    + List.filled_by(places, number => lane_at(draft, :side, number))
}

fn lane_at(draft: Draft, station: Station, number: Size) -> Lane {
  jobs = draft.timetable.jobs
    .filter(job => job.station() == station and job.lane == number)
    .map(job => (job, draft.readiness_of_job(job)))
  match station {
    :hands => Lane { name: "assistant-{number}", label: "Assistant {number + 1}", jobs }
    :oven => Lane { name: "oven-{number}", label: "Oven {number + 1}", jobs }
    :side => Lane {
      name: "side-{number}",
      label: if number == 0 { "Hob, fridge" } else { "" },
      jobs,
    }
  }
}

fn describe(job: Job, readiness: Readiness) -> Text {
  noun = if job.batch.copies.size == 1 { "copy" } else { "copies" }
  numbers = job.batch.copies.map(number => "{number + 1}").join(", ")
  warning = if readiness == :cutting_it_fine { " (cutting it fine)" } else { "" }
  "{job.batch.step.label} for {noun} {numbers}: {format.span(job.batch.seconds())}{warning}"
}

view LaneRow(lane: Lane, length: Int) {
  live bars = lane.jobs.map(((job, readiness)) => Bar {
    start: job.start,
    end: job.end(),
    words: describe(job, readiness),
  })

  live row = bar_row(lane.name, @bars)

  <span class="who">{lane.label}</span>
  <div
    class="lane"
    role="group"
    aria-label={lane.label}
    tabindex={if lane.jobs.is_empty() { -1 } else { 0 }}
    on.keydown={@row.move_focus(none, event)}
  >
    for index, (job, readiness) in lane.jobs key index {
      width = percent(job.batch.seconds(), length)
      words = @bars[index].words
      <div
        id={@row.id(index)}
        tabindex="-1"
        class="job {job.station().name}-job"
        class.late={readiness == :late}
        class.in-grace={readiness == :cutting_it_fine}
        role="img"
        aria-label={words}
        data-tip={words}
        style.left="{percent(job.start, length)}%"
        style.width="{width}%"
        on.keydown={@row.move_focus(index, event)}
        on.pointerup={@row.tap(index, event)}
      >
        if width >= 8.0 { {job.batch.step.label} }
      </div>
    }
  </div>

  // The words go above the row, where they don't cover the rows that are still to be read.
  <TappedBar row={@row} side={:top}/>
}
