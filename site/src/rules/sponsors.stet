// Sponsors, who pay for each time that viewers see what they want seen.
import json { Json }
import ./course { Scene }
import ./ingredients { Ingredient }
import ./quantities { amount_at }

// A sponsor makes its offer once an episode's rating has reached `earned_at`. `rate` is in pence.
pub table Sponsor | label: Str        | earned_at: Int | rate: Int | wish: Str {
  dairy           | "Buttercup Dairy" | 130_000        | 400       | "step on air that adds butter, milk, cream or cheese"
  china           | "Willow China"    | 160_000        | 600       | "dish that's served"
  ovens           | "Hotspur Ovens"   | 300_000        | 1000      | "copy that's revealed straight from an oven"
  brandy          | "Admiral Brandy"  | 560_000        | 3500      | "step on air that adds brandy"
  foil            | "Keepsake Foil"   | 1_000_000      | 400       | "copy that's revealed"
}

pub Sponsor is Json

fn Sponsor.likes(self, scene: Scene) -> Bool {
  match self {
    :dairy => adds_any(scene, [:butter, :milk, :cream, :cheese])
    :china => scene is :serve(_)
    :ovens => scene is :reveal(_, step) and step.action == :bake
    :brandy => adds_any(scene, [:brandy])
    :foil => scene is :reveal(_, _)
  }
}

fn adds_any(scene: Scene, wanted: [Ingredient]) -> Bool {
  scene is :cook(_, step, _) and wanted.any(ingredient => amount_at(step, ingredient) > 0)
}

pub fn Sponsor.pays_for(self, scenes: [Scene]) -> Int {
  @rate * scenes.count(scene => @likes(scene))
}
