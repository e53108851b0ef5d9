// Viewers' letters, which tell the player what went well and what to mend.
import ./format
import ./rules/appeal { has_shown, percent_seen }
import ./rules/course { Scene }
import ./rules/dishes { Dish }
import ./rules/rundown { dishes_served }

pub data Letter { key from: Text, words: Text, is_praise: Bool = false }

const max_complaints = 2

// Somebody always liked something. The complaints follow, with the most serious first.
pub fn postbag(scenes: [Scene], stale: [Dish]) -> List<Letter> {
  complaints = [
    about_waiting(scenes),
    about_repeats(scenes, stale),
    about_dullness(scenes),
    about_gaps(scenes),
  ].filter_map(letter => letter)
  [fan_mail(scenes)] + complaints[..min(complaints.size, max_complaints)]
}

fn fan_mail(scenes: [Scene]) -> Letter {
  shown = scenes.filter_map(scene => if scene is :cook(_, step, _) { step } else { none })
  if shown.filter(step => step.stars >= 3).min_by(step => -step.stars) is some(best) {
    return Letter {
      from: "Doreen, Stockport",
      words: "We all cheered at “{best.label}”. Even the dog.",
      is_praise: true,
    }
  }

  Letter { from: "Marjorie's mother", words: "Your hair looked nice, dear.", is_praise: true }
}

fn about_waiting(scenes: [Scene]) -> Letter? {
  seconds = scenes.filter(scene => scene.is_waiting()).sum(scene => scene.seconds())
  if seconds < 30 { return none }
  Letter {
    from: "Disgusted, Tunbridge Wells",
    words: "I timed {format.clock(seconds)} in which nothing happened at all.",
  }
}

fn about_repeats(scenes: [Scene], stale: [Dish]) -> Letter? {
  dish = try dishes_served(scenes).first_where(it => stale.has(it))
  Letter { from: "Mr. Okafor, Leeds", words: "{dish.label} again? We had that last week." }
}

fn about_dullness(scenes: [Scene]) -> Letter? {
  for index, scene in scenes {
    :cook(_, step, _) = scene else continue
    if step.is_wait() { continue }
    if has_shown(scenes[..index], step) {
      return Letter {
        from: "Miss Pym, Bath",
        words: "We saw “{step.label}” twice. Once was plenty.",
      }
    }

    if step.stars == 1 {
      return Letter { from: "Miss Pym, Bath", words: "I nodded off during “{step.label}”." }
    }
  }

  none
}

fn about_gaps(scenes: [Scene]) -> Letter? {
  for index, scene in scenes {
    if scene is :serve(dish) and percent_seen(dish, scenes[..index]) < 50 {
      return Letter {
        from: "Gwyn, Aberystwyth",
        words: "{dish.label}, very nice. But how is it made?",
      }
    }
  }

  none
}
