// A dish on the menu, and the producer's cuts to it. The cuts decide what the host does on air, and
// which copies have to be made earlier.
import json { Json }
import ./dishes { Dish, serving_seconds }
import ./steps { Step }

pub const reveal_seconds = 10
pub const titles_seconds = 20
pub const credits_seconds = 20

// A step takes this many `thirds` of its usual time, and `appeal` is added to its interest.
pub table Pace | thirds: Int | appeal: Int {
  rushed       | 2           | -15
  steady       | 3           | 0
  lingering    | 4           | -20
}

pub Pace is Json

// No slot is longer than an hour.
pub type Padding = Int where 1 <= it <= 3600

// A stretch of a broadcast. In `padding`, the host has nothing left to cook and fills the time.
pub type Scene =
  | titles
  | cook(Dish, Step, Pace)
  | reveal(Dish, Step)
  | serve(Dish)
  | padding(seconds: Padding)
  | credits

pub Scene is Json

pub fn Scene.seconds(self) -> Int {
  claim result > 0

  // Nothing can hurry an oven.
  claim if self is :cook(_, step, _) and step.is_wait() { result == step.seconds }

  match self {
    :titles => titles_seconds
    :cook(_, step, pace) => if step.is_wait() {
      step.seconds
    } else {
      step.seconds * pace.thirds / 3
    }
    :reveal(_, _) => reveal_seconds
    :serve(_) => serving_seconds
    :padding(seconds) => seconds
    :credits => credits_seconds
  }
}

pub fn Scene.is_waiting(self) -> Bool {
  claim if self is :cook(_, step, _) { result == (step.action is :bake | :simmer | :rest) }
  claim if self is :padding(_) { result }

  match self {
    :cook(_, step, _) => step.is_wait()
    :padding(_) => true
    else => false
  }
}

pub fn Scene.dish(self) -> Dish? {
  if self is :cook(dish, _, _) | :reveal(dish, _) | :serve(dish) { dish } else { none }
}

// A copy of a dish that's prepared backstage from raw ingredients, up to and including `step`.
// The name is longer than the player's, since `Copy` and `copy` are Stet's own words.
pub data DishCopy is Json { dish: Dish, step: Step }

// The copy that the host brings out in this scene.
pub fn Scene.revealed(self) -> DishCopy? {
  if self is :reveal(dish, step) { DishCopy { dish, step } } else { none }
}

pub data Course is Json { key dish: Dish, skipped: List<Step> = [], paces: Map<Step, Pace> = Map() }

const long_wait_seconds = 300

// A first cut, which skips only the waits that nobody would sit through.
pub fn Course.without_long_waits(dish: Dish) -> Course {
  Course { dish, skipped: dish.steps().filter(step => step.seconds > long_wait_seconds) }
}

pub fn Course.shows(self, step: Step) -> Bool { not @skipped.has(step) }

pub fn Course.pace(self, step: Step) -> Pace { @paces.get(step) else :steady }

pub fn Course.toggle(edit self, step: Step) {
  claim every other: Step {
    (@skipped.has(other) == old @skipped.has(other)) == (other != step)
  }

  claim identical(self, Course { ..old self, skipped: @skipped })

  if @shows(step) { @skipped.push(step) } else { @skipped.retain(other => other != step) }
}

// Whether the host has to have this step's result in hand, to cook with it or to serve it.
fn Course.calls_for(self, step: Step) -> Bool {
  step == @dish.last or @dish.steps().any(next => @shows(next) and next.needs.has(step))
}

// What viewers see of a step. Skipped steps that follow one another make a single skip, so only the
// last of them has a reveal.
pub fn Course.scene(self, step: Step) -> Scene? {
  claim result == @planned_scene(step)
  claim @shows(step) == (result == Scene.cook(@dish, step, @pace(step)))

  // The host never cooks with, or serves, something that was neither made on air nor revealed.
  spec is_in_hand = @shows(step) or result == Scene.reveal(@dish, step)
  claim if step == @dish.last { is_in_hand }
  claim every next in @dish.steps() {
    if @shows(next) and next.needs.has(step) { is_in_hand }
  }

  if @shows(step) { return :cook(@dish, step, @pace(step)) }
  if @calls_for(step) { :reveal(@dish, step) } else { none }
}

pub fn Course.scenes(self) -> List<Scene> {
  claim result == @planned_scenes()

  @dish.steps().filter_map(step => @scene(step)) + [Scene.serve(@dish)]
}

// What the producer asked for. A step is cooked at its pace unless it's skipped, and a copy is
// revealed wherever a skip ends.
pub spec fn Course.planned_scene(self, step: Step) -> Scene? {
  if not @skipped.has(step) { return :cook(@dish, step, @paces.get(step) else :steady) }
  is_cooked_with = any next in @dish.steps() { next.needs.has(step) and not @skipped.has(next) }
  if is_cooked_with or step == @dish.last { :reveal(@dish, step) } else { none }
}

pub spec fn Course.planned_scenes(self) -> [Scene] {
  @dish.last.from_scratch().filter_map(step => @planned_scene(step)) + [Scene.serve(@dish)]
}
