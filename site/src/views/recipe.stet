// A recipe as a tree of steps, whose branches flow down the page and meet.
import icons { Icon }
import ../format
import ../game
import ../rules/appeal { has_shown, percent_seen }
import ../rules/bill { worth_of_copy }
import ../rules/course { Course, DishCopy, Pace, Scene }
import ../rules/dishes { serving_seconds }
import ../rules/steps { Step }
import ./stars { Stars }

pub view Recipe(course: Course) {
  live seen = percent_seen(course.dish, scenes_before(:serve(course.dish)))

  <section aria-label="Recipe">
    <header>
      <h2>{course.dish.label}</h2>
      <p class="note">
        "Takes {format.span(course.dish.real_seconds())}. Click a step to skip it, or to put it back."
      </p>
    </header>
    <div class="tree">
      <Branch course={course} step={course.dish.last}/>
      <p class="serving">
        <strong>"Serve and taste"</strong>
        <span id="seen">"Viewers saw {@seen}% of the work"</span>
        <span>{format.clock(serving_seconds)}</span>
      </p>
    </div>
  </section>
}

fn scenes_before(scene: Scene) -> List<Scene> {
  game.draft.scenes[..game.draft.scenes.find(scene) else 0]
}

view Branch(course: Course, step: Step) {
  <div class="branch" style.flex-grow="{step.from_scratch().count(it => it.needs.is_empty())}">
    <div class="inputs">
      for input in step.needs { <Branch course={course} step={input}/> }
    </div>
    <StepCard course={course} step={step}/>
  </div>
}

view StepCard(course: Course, step: Step) {
  live is_shown = course.shows(step)
  live is_repeat = has_shown(scenes_before(Scene.cook(course.dish, step, course.pace(step))), step)
  live copy_number = game.draft.copies().find(DishCopy { dish: course.dish, step })

  <div
    id="step-{step.name}"
    class="step"
    class.wait={step.is_wait()}
    class.dull={step.stars == 1 or @is_repeat}
    class.skipped={not @is_shown}
    class.revealed={@copy_number is not none}
  >
    <button
      class="plain cut"
      aria-label="Skip: {step.label}"
      aria-describedby="about-{step.name}"
      aria-pressed={not @is_shown}
      on.click={game.change_plan(:toggle(course.dish, step))}
    >
      <strong>{step.label}</strong>
      <small id="about-{step.name}">
        if @copy_number is some(number) {
          <b>"Copy {number + 1}:"</b> " {step.makes}, {format.pounds(worth_of_copy(step))}"
        } else if not @is_shown {
          "Done backstage"
        } else if step.is_wait() {
          <Icon name={icons.hourglass}/> "Waiting"
        } else if @is_repeat {
          "Seen already"
        } else if step.stars == 1 {
          "★ Dull"
        } else {
          <Stars count={step.stars}/>
        }
      </small>
    </button>
    if @is_shown and not step.is_wait() {
      <PaceControl course={course} step={step}/>
    } else {
      <span class="length">{format.clock(step.seconds)}</span>
    }
  </div>
}

view PaceControl(course: Course, step: Step) {
  live pace = course.pace(step)

  fn shift(by: Int) {
    if Pace.all.get(Int(@pace) + by) is some(next) {
      game.change_plan(:set_pace(course.dish, step, next))
    }
  }

  <span class="pace">
    <button
      class="plain"
      aria-label="Quicker: {step.label}"
      aria-disabled={@pace == :rushed}
      on.click={shift(-1)}
    >
      "−"
    </button>
    <span class="length">
      {format.clock(Scene.cook(course.dish, step, @pace).seconds())}
      if @pace != :steady { <small>{@pace.name}</small> }
    </span>
    <button
      class="plain"
      aria-label="Slower: {step.label}"
      aria-disabled={@pace == :lingering}
      on.click={shift(1)}
    >
      "+"
    </button>
  </span>
}
