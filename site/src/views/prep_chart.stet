// The backstage timetable, with a row for each assistant, each oven and the side.
import ../format
import ../rules/steps { Station }
import ../rules/timetable { Job, Timetable, prep_seconds }
import ./bars { Bars, TappedBar }

pub view PrepChart(timetable: Timetable, uses_grace: Bool) {
  live length = max(prep_seconds, timetable.finish())

  <h3>"The eight hours before"</h3>
  <div class="chart">
    for lane in 0..timetable.kitchen.assistants {
      <Lane
        label="Assistant {lane + 1}"
        name="assistant-{lane}"
        jobs={jobs_in(timetable, :hands, lane)}
        length={@length}
        uses_grace={uses_grace}
      />
    }
    for lane in 0..timetable.kitchen.ovens {
      <Lane
        label="Oven {lane + 1}"
        name="oven-{lane}"
        jobs={jobs_in(timetable, :oven, lane)}
        length={@length}
        uses_grace={uses_grace}
      />
    }
    for lane in 0..max(timetable.places_on_the_side(), 1) {
      <Lane
        label={if lane == 0 { "Hob, fridge" } else { "" }}
        name="side-{lane}"
        jobs={jobs_in(timetable, :side, lane)}
        length={@length}
        uses_grace={uses_grace}
      />
    }
    <div class="hours" class.squeezed={@length > 2 * prep_seconds} aria-hidden="true">
      for hours in [8, 6, 4, 2] {
        <span style.left="{percent(prep_seconds - hours * 3600, @length)}%">"−{hours} h"</span>
      }
      <i style.right="{percent(@length - prep_seconds, @length)}%"></i>
      <strong style.right="{percent(@length - prep_seconds, @length)}%">"On air"</strong>
    </div>
  </div>
  <p class="note">
    "Assistants fetch, weigh and wash up, so they're far slower than the host. An oven holds one copy at a time, and takes 45 minutes to heat for each."
  </p>
}

fn percent(seconds: Int, length: Int) -> F64 { 100.0 * F64(seconds) / F64(length) }

fn jobs_in(timetable: Timetable, station: Station, lane: Int) -> List<Job> {
  timetable.jobs.filter(job => job.station() == station and job.lane == lane)
}

fn is_in_grace(job: Job, uses_grace: Bool) -> Bool { job.end() > prep_seconds and uses_grace }

fn describe(job: Job, uses_grace: Bool) -> Text {
  noun = if job.batch.copies.size == 1 { "copy" } else { "copies" }
  numbers = job.batch.copies.map(number => "{number + 1}").join(", ")
  warning = if is_in_grace(job, uses_grace) { " (cutting it fine)" } else { "" }
  "{job.batch.step.label} for {noun} {numbers}: {format.span(job.batch.seconds())}{warning}"
}

view Lane(label: Str, name: HtmlName, jobs: [Job], length: Int, uses_grace: Bool) {
  var tapped: Size? = none
  live bars = Bars { name, spans: jobs.map(job => (job.start, job.end())) }

  <span class="who">{label}</span>
  <div
    class="lane"
    role="group"
    aria-label={label}
    tabindex={if jobs.is_empty() { -1 } else { 0 }}
    on.keydown={@bars.move_focus(none, event)}
  >
    for index, job in jobs key index {
      width = percent(job.batch.seconds(), length)
      words = describe(job, uses_grace)
      <div
        id={@bars.id(index)}
        tabindex="-1"
        class="job {job.station().name}-job"
        class.late={job.end() > prep_seconds and not uses_grace}
        class.in-grace={is_in_grace(job, uses_grace)}
        role="img"
        aria-label={words}
        data-tip={words}
        style.left="{percent(job.start, length)}%"
        style.width="{width}%"
        on.keydown={@bars.move_focus(index, event)}
        on.pointerup={@tapped = @bars.tapped(index, event)}
      >
        if width >= 8.0 { {job.batch.step.label} }
      </div>
    }
  </div>

  // The words go above the row, where they don't cover the rows that are still to be read.
  if @tapped is some(index) and jobs.get(index) is some(job) {
    <TappedBar
      bar={@bars.id(index)}
      words={describe(job, uses_grace)}
      side={:top}
      on.leave={@tapped = none}
    />
  }
}
