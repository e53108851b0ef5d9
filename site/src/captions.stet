// What each scene is called, and how it's colored, wherever a running order is drawn.
import ./rules/appeal { neutral_appeal }
import ./rules/course { Scene }

pub table Mood | label: Str        | color: Literal {
  lively       | "Good television" | "#9cc04a"
  dull         | "Dull"            | "#b59d88"
  waiting      | "Waiting"         | "#e8573f"
  revealing    | "Made earlier"    | "#f0b429"
  framing      | "Titles"          | "#4fa8a3"
}

pub fn mood(scene: Scene, score: Int) -> Mood {
  if scene.is_waiting() { return :waiting }
  match scene {
    :reveal(_, _) => :revealing
    :titles | :credits => :framing
    else => if score > neutral_appeal { :lively } else { :dull }
  }
}

pub fn caption(scene: Scene) -> Text {
  match scene {
    :titles => "Opening titles"
    :cook(_, step, _) => step.label
    :reveal(_, step) => "Made earlier: {step.makes}"
    :serve(dish) => "Served: {dish.label}"
    :padding(_) => "Filling time"
    :credits => "Credits"
  }
}
