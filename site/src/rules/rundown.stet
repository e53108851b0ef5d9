// The running order of a broadcast, from the titles to the credits.
import json { Json }
import ./course { Course, DishCopy, Scene, credits_seconds }
import ./dishes { Dish }
import ./slots { Slot }

pub type Rundown { pub readonly slot: Slot, pub readonly scenes: List<Scene> }
  // Every broadcast fits its slot to the second.
  claim @scenes.sum(scene => scene.seconds()) == @slot.seconds

pub Rundown is Json

// The titles and then every course. This is all that's on air but the padding and the credits.
pub fn script(menu: [Course]) -> List<Scene> {
  claim result == planned_script(menu)

  [Scene.titles] + menu.flat_map(course => course.scenes())
}

pub spec fn planned_script(menu: [Course]) -> [Scene] {
  [Scene.titles] + menu.flat_map(course => course.planned_scenes())
}

// Whether this is the whole of that script, with nothing added but any padding and the credits.
pub spec fn Rundown.follows(self, scenes: [Scene]) -> Bool {
  scenes.size < @scenes.size
    and @scenes[..scenes.size] == scenes
    and @scenes[scenes.size..] is [:credits] | [:padding(_), :credits]
}

// No dish on the menu goes unserved, no other is served, and no skipped step is cooked on air.
pub proof fn the_producer_is_never_overruled(rundown: Rundown, menu: [Course]) {
  require rundown.follows(planned_script(menu))

  claim every course in menu { rundown.scenes.has(:serve(course.dish)) }
  claim every scene in rundown.scenes {
    match scene {
      :serve(dish) => any course in menu { course.dish == dish }
      :cook(dish, step, _) => any course in menu {
        course.dish == dish and not course.skipped.has(step)
      }
      else => true
    }
  }

  prove every course in menu { planned_script(menu).has(:serve(course.dish)) }
}

// How much of the slot is left after a script and the credits. It's negative if they overrun.
pub fn spare_seconds(scenes: [Scene], slot: Slot) -> Int {
  slot.seconds - scenes.sum(scene => scene.seconds()) - credits_seconds
}

// Ends a script with the credits, and before them with padding if it runs short.
pub fn wrapped_up(scenes: [Scene], slot: Slot) -> List<Scene> {
  spare = spare_seconds(scenes, slot)
  if spare > 0 { scenes + [Scene.padding(spare), Scene.credits] } else { scenes + [Scene.credits] }
}

// A script that overruns is refused, and is never trimmed behind the producer's back.
pub fn Rundown.fit(scenes: [Scene], slot: Slot) -> Rundown? {
  claim (result is none) == (scenes.sum(scene => scene.seconds()) + credits_seconds > slot.seconds)
  claim if result is some(rundown) { rundown.slot == slot and rundown.follows(scenes) }

  if spare_seconds(scenes, slot) < 0 { return none }
  Rundown { slot, scenes: wrapped_up(scenes, slot) }
}

// There's one copy for each reveal, in the order that they're brought out.
pub fn copies_for(scenes: [Scene]) -> List<DishCopy> {
  claim result.size == scenes.count(scene => scene is :reveal(_, _))
  claim every scene in scenes {
    if scene is :reveal(dish, step) { result.has(DishCopy { dish, step }) }
  }

  scenes.filter_map(scene => scene.revealed())
}

pub fn dishes_served(scenes: [Scene]) -> List<Dish> {
  scenes.filter_map(scene => if scene is :serve(dish) { dish } else { none })
}

// The second at which the scene with this index begins.
pub fn start_of(scenes: [Scene], index: Size) -> Int {
  scenes[..index].sum(scene => scene.seconds())
}

// The index of the scene that's on air in this second. The last scene stays up after the end.
pub fn Rundown.index_at(self, second: Int) -> Size {
  claim if 0 <= second < @slot.seconds {
    @scenes[..result].sum(scene => scene.seconds()) <= second
      and second < @scenes[..result + 1].sum(scene => scene.seconds())
  }

  var end = 0
  for index, scene in @scenes {
    end += scene.seconds()
    if second < end { return index }
  }

  @scenes.size - 1
}

pub fn Rundown.scene_at(self, second: Int) -> Scene {
  // Each scene is on air from the end of those before it, for just as long as it lasts.
  claim if 0 <= second < @slot.seconds {
    any index in 0..@scenes.size {
      start = @scenes[..index].sum(scene => scene.seconds())
      result == @scenes[index] and start <= second < start + result.seconds()
    }
  }

  @scenes[@index_at(second)]
}
