// The three things that a plan has to get right, as they're put to the player.
import ./format
import ./rules/episode { Draft }
import ./rules/timetable { prep_seconds }

pub type Standing = good | doubtful | failing

pub data Check { key title: Text, standing: Standing, verdict: Text, advice: Text = "" }

pub fn checks(draft: Draft, cash: Int) -> List<Check> {
  [air_time(draft), backstage(draft), budget(draft, cash)]
}

// A little padding does little harm, and isn't worth a warning.
const tolerable_padding = 20

fn air_time(draft: Draft) -> Check {
  (title, spare) = ("Air time", draft.spare_seconds())
  if not draft.scenes.any(scene => scene is :serve(_)) {
    return Check {
      title,
      standing: :failing,
      verdict: "Nothing to cook",
      advice: "We need a menu. Add a dish or two.",
    }
  }

  if spare < 0 {
    advice = if draft.scenes.any(scene => scene.is_waiting()) {
      "We're over time. Click the red waits to skip them, and we'll make a copy earlier for each skip."
    } else {
      "We're over time. Skip the duller steps, hurry some with −, or drop a dish."
    }

    return Check { title, standing: :failing, verdict: "{format.clock(-spare)} over", advice }
  }

  if spare == 0 {
    return Check { title, standing: :good, verdict: "To the second" }
  }

  Check {
    title,
    standing: if spare > tolerable_padding { :doubtful } else { :good },
    verdict: "{format.clock(spare)} to fill",
    advice: "We're short, and viewers leave while Marjorie fills. Linger on the best steps with +, or add a dish.",
  }
}

fn backstage(draft: Draft) -> Check {
  (title, copies) = ("Backstage", draft.doubles().size)
  if copies == 0 {
    return Check { title, standing: :good, verdict: "No copies" }
  }

  if draft.timetable.kitchen.assistants == 0 {
    return Check {
      title,
      standing: :failing,
      verdict: "Nobody there",
      advice: "Those copies won't make themselves. Hire an assistant.",
    }
  }

  if draft.late_copies() == 0 {
    return Check { title, standing: :good, verdict: "{copies.with_noun("copy", "copies")} ready" }
  }

  Check {
    title,
    standing: :failing,
    verdict: "{format.span(draft.timetable.finish() - prep_seconds)} late",
    advice: "The copies won't be ready. See which row is busiest backstage, and add an oven or an assistant, or make fewer.",
  }
}

fn budget(draft: Draft, cash: Int) -> Check {
  (title, left) = ("Budget", cash - draft.bill.total())
  if left >= 0 {
    return Check { title, standing: :good, verdict: "{format.pounds(left)} to spare" }
  }

  Check {
    title,
    standing: :failing,
    verdict: "{format.pounds(-left)} short",
    advice: "We can't afford it. Cut back on the kitchen, or on copies: skipped steps in a row need only one.",
  }
}

// What the director says, which is about the worst thing that's wrong.
pub fn advice(all: [Check]) -> Text {
  worst = all.first_where(check => check.standing == :failing)
    else all.first_where(check => check.standing == :doubtful)
  worst?.advice
    else "That's a program. Taller green bars bring more viewers, so polish it, or go on air."
}
