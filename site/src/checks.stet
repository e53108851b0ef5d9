// The things that a plan has to get right, as they're put to the player.
import ./format
import ./rules/commissions { Commission, shortcuts, thrifty_bill }
import ./rules/dishes { Dish }
import ./rules/episode { Draft }
import ./rules/readiness { first_missed_reveal }
import ./rules/rundown { dishes_served, copies_for, start_of }
import ./rules/timetable { grace_seconds }

pub type Status = good | doubtful | failing

// The director gives the advice of an `is_urgent` check before any other.
pub data Check {
  key title: Text,
  status: Status,
  verdict: Text,
  advice: Text = "",
  is_urgent: Bool = false,
}

// `budget` is what's in the tin, plus the advance for any commission that's been taken.
pub fn checks(draft: Draft, budget: Int, taken: Commission?) -> List<Check> {
  var all: List<Check> = [air_time(draft), backstage(draft), spending(draft, budget)]
  if taken is some(commission) { all.push(terms(draft, commission)) }
  all
}

// A little padding does little harm, and isn't worth a warning.
const tolerable_padding = 20

fn air_time(draft: Draft) -> Check {
  (title, spare) = ("Air time", draft.spare_seconds())
  if not draft.scenes.any(scene => scene is :serve(_)) {
    return Check {
      title,
      status: :failing,
      verdict: "Nothing to cook",
      advice: "We need a menu. Add a dish or two.",
    }
  }

  if spare < 0 {
    advice = if draft.scenes.any(scene => scene.is_waiting()) {
      "We're over time. Click the red waits to skip them, and we'll make a copy earlier for each skip."
    } else {
      "We're over time. Skip the duller steps, hurry some with −, or drop a dish."
    }

    return Check { title, status: :failing, verdict: "{format.clock(-spare)} over", advice }
  }

  if spare == 0 {
    return Check { title, status: :good, verdict: "To the second" }
  }

  Check {
    title,
    status: if spare > tolerable_padding { :doubtful } else { :good },
    verdict: "{format.clock(spare)} to fill",
    advice: "We're short, and viewers leave while Marjorie fills. Linger on the best steps with +, or add a dish.",
  }
}

fn backstage(draft: Draft) -> Check {
  (title, copies) = ("Backstage", draft.copies().size)
  if copies == 0 { return Check { title, status: :good, verdict: "No copies" } }

  if draft.timetable.kitchen.assistants == 0 {
    return Check {
      title,
      status: :failing,
      verdict: "Nobody there",
      advice: "Those copies won't make themselves. Hire an assistant.",
    }
  }

  overtime = draft.timetable.overtime()
  match draft.readiness {
    :ready => Check { title, status: :good, verdict: "{copies.with_noun("copy", "copies")} ready" }
    :cutting_it_fine => Check {
      title,
      status: :doubtful,
      verdict: "Done {format.span(overtime)} in",
      advice: "Backstage will still be cooking as the program begins, but each copy will be there when Marjorie reaches for it.",
    }
    :late => Check {
      title,
      status: :failing,
      verdict: "{format.span(overtime)} late",
      advice: if overtime <= grace_seconds {
        missed_reveal(draft)
      } else {
        "The copies won't be ready. See which row is busiest backstage, and add an oven or an assistant, or make fewer."
      },
    }
  }
}

// Why a plan can't air, though its work is all done within the grace.
fn missed_reveal(draft: Draft) -> Text {
  index = first_missed_reveal(draft.scenes, draft.timetable) else panic("some copy is late")
  number = copies_for(draft.scenes[..index]).size
  wanted = format.clock(start_of(draft.scenes, index))
  done = format.clock(draft.timetable.overtime_for(number))
  "Marjorie needs copy {number + 1} at {wanted}, but it isn't done until {done}. Put its dish later, linger before its reveal, or add an oven or an assistant."
}

fn spending(draft: Draft, budget: Int) -> Check {
  (title, left) = ("Budget", budget - draft.bill.total())
  if left >= 0 {
    return Check { title, status: :good, verdict: "{format.pounds(left)} to spare" }
  }

  Check {
    title,
    status: :failing,
    verdict: "{format.pounds(-left)} short",
    advice: "We can't afford it. Cut back on the kitchen, or on copies: skipped steps in a row need only one.",
  }
}

// Unmet terms are urgent, since they may call for another menu, and there's no use in cutting this
// one.
fn terms(draft: Draft, commission: Commission) -> Check {
  title = "Commission"
  if draft.meets(commission) { return Check { title, status: :good, verdict: "Terms met" } }

  Check {
    title,
    status: :failing,
    verdict: "Terms not met",
    advice: "{commission.label} {breach(draft, commission)}, or give it back.",
    is_urgent: true,
  }
}

// What's wrong with a plan that doesn't meet these terms, and how to mend it.
fn breach(draft: Draft, commission: Commission) -> Text {
  dishes = dishes_served(draft.scenes)
  counted = dishes.count(dish => commission.counts(dish))
  too_few = "and we have {counted}. Add those that the cookbook marks"
  match commission {
    :pastry => "needs two dishes with shortcrust, {too_few}"
    :italian => "needs two dishes with tomato sauce, {too_few}"
    :meringue => "needs two dishes with meringue, {too_few}"
    :pudding => if dishes.first_where(dish => not commission.counts(dish)) is some(savory) {
      "allows only puddings, and {savory.label} isn't one. Drop that dish"
    } else {
      "needs two puddings, {too_few}"
    }
    :banquet => {
      missing = Dish.all.filter(dish => commission.counts(dish) and not dishes.has(dish))
      "has no {missing.map(dish => dish.label).join(" and no ")}. Add what's missing"
    }
    :no_cheating => {
      copies = draft.copies().size
      "allows no more copies than dishes, and we have {copies} to {dishes.size}. Make fewer skips"
    }
    :full_table => "needs {draft.slot.max_dishes} dishes, and we have {dishes.size}. Fill the menu"
    :thrift => {
      (limit, bill) = (thrifty_bill(draft.slot), draft.bill.total())
      "allows a bill of {format.pounds(limit)}, and ours is {format.pounds(bill)}. Spend less"
    }
    :no_waiting => if draft.scenes.first_where(it => it.is_waiting()) is some(:cook(_, step, _)) {
      "allows no waiting, and “{step.label}” is a wait. Skip that step"
    } else {
      "allows no padding, and we have {format.clock(draft.spare_seconds())} to fill. Fill every second"
    }
    :masterclass => {
      dish = dishes.first_where(it => not shortcuts(it, draft.scenes).is_empty())
        else panic("the terms are met")
      step = shortcuts(dish, draft.scenes)[0]
      "can't skip or rush “{step.label}” in {dish.label}. Show that step in full"
    }
  }
}

// What the director says, which is about the worst thing that's wrong.
pub fn advice(all: [Check]) -> Text {
  worst = all.first_where(check => check.is_urgent)
    else all.first_where(check => check.status == :failing)
    else all.first_where(check => check.status == :doubtful)
  worst?.advice
    else "That's a program. Taller green bars bring more viewers, so polish it, or go on air."
}
