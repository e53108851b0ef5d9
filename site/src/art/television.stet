// The program as it looks at home.
import ../captions { caption }
import ../rules/course { Scene }
import ../rules/dishes { Dish }
import ../rules/slots { Slot }
import ./half_made { HalfMade, color }
import ./host { Arms, Body, Pose }
import ./plates { Plated }
import ./set { Backdrop, Counter, Sunburst }

// `served` has the dishes that are already finished, which stay on the counter.
pub view Television(
  slot: Slot,
  scene: Scene,
  subtitle: Str,
  second: Int = 0,
  served: [Dish] = [],
  is_close_up: Bool = false,
) {
  <div class="cabinet">
    <div class="tube">
      <svg viewBox="0 0 640 400" role="img" aria-label={caption(scene)}>
        <g class="camera" class.close-up={is_close_up}>
          match scene {
            :titles => <TitleCard top="One I Made" bottom="Earlier"/>
            :credits => <TitleCard top="Until" bottom="next week"/>
            else => <Studio slot={slot} scene={scene} second={second} served={served}/>
          }
        </g>
      </svg>
      <p id="subtitle"><span>{subtitle}</span></p>
    </div>
  </div>
}

view TitleCard(top: Str, bottom: Str) {
  <rect width="640" height="400" fill="#d9601f"/>
  <g transform="translate(320 270)"><Sunburst color="#e87c2a"/></g>
  <text x="320" y="92" font-size="54" fill="#fffaf0">{top}</text>
  <text x="320" y="168" font-size="78" font-style="italic" fill="#fbd04a">{bottom}</text>
  <g transform="translate(320 325) scale(1.45)"><Plated dish={:pie}/></g>
}

fn pose_for(scene: Scene) -> Pose {
  if scene.is_waiting() { return :waiting }
  match scene {
    :cook(_, step, _) => :working(step.action)
    :serve(_) => :tasting
    else => :presenting
  }
}

const serving_places = [62, 578, 160, 480]

view Studio(slot: Slot, scene: Scene, second: Int, served: [Dish]) {
  <Backdrop
    slot={slot}
    second={second}
    is_baking={scene is :cook(_, step, _) and step.action == :bake}
  />
  if scene is :reveal(_, _) {
    <g transform="translate(320 270)" opacity="0.55"><Sunburst color="#fffbe0"/></g>
  }
  <g transform="translate(320 290)"><Body pose={pose_for(scene)}/></g>
  <Counter slot={slot}/>
  for at, x in serving_places key at {
    if served.get(at) is some(dish) {
      <g class="served" transform="translate({x} 310) scale(0.7)"><Plated dish={dish}/></g>
    }
  }
  <g transform="translate(320 314)"><OnTheCounter scene={scene} key={caption(scene)}/></g>
  <g transform="translate(320 290)">
    <Arms
      pose={pose_for(scene)}
      food={if scene is :cook(_, step, _) { color(step) } else { "none" }}
    />
  </g>
}

view OnTheCounter(scene: Scene) {
  match scene {
    :cook(dish, step, _) => {
      if step.action == :flame { <Flames/> }
      // For these two, the food is in the oven or over her head.
      if step.action is not :bake | :upturn {
        <g class.shaken={step.action == :fry}><HalfMade dish={dish} step={step}/></g>
      }
    }
    :reveal(dish, step) => <g class="brought-out"><HalfMade dish={dish} step={step}/></g>
    :serve(dish) => <g transform="scale(1.25)"><Plated dish={dish}/></g>
    else => {}
  }
}

view Flames() {
  <g class="flicker">
    <path
      d="M-44-26q-22-40 0-74q4 18 14 18q-4-34 20-54q0 26 16 32q6-8 6-20q44 44 26 98Z"
      fill="#f2691f"
    />
    <path d="M-26-26q-8-26 10-44q4 12 12 10q0-14 10-22q20 28 14 56Z" fill="#fbd04a"/>
  </g>
}
