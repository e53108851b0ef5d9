// A whole game: a series of episodes, each of which is planned, paid for, broadcast and reviewed.
import json { Json }
import ./aired { Aired, best_rating, ends_with_rosette }
import ./bill { Larder, Pence, is_leftover, leftovers_add_up, oven_price, stock }
import ./broadcast { Broadcast, channel_fee }
import ./commissions { Commission, advance_for }
import ./course { Course }
import ./deck { after_offering, commissions_on_offer, only_the_taken_one_leaves, shuffled }
import ./dishes { Dish }
import ./episode { Draft, Episode, Refusal }
import ./plan { Change, Plan }
import ./rundown { planned_script }
import ./slots { Slot }
import ./sponsors { Sponsor }
import ./timetable { Ovens }

pub const episodes_in_series = 8
pub const starting_cash = 8000

// `taken` is the commission that the episode being planned has taken, if any. The claims' longer
// conditions are spelled out at the end of this file.
pub type Series {
  pub readonly cash: Pence,
  pub readonly ovens: Ovens,
  pub readonly larder: Larder,
  pub readonly history: List<Aired>,
  pub readonly plan: Plan,
  pub readonly sponsor: Sponsor? = none,
  pub readonly deck: List<Commission> = Commission.all,
  pub readonly taken: Commission? = none,
  pub readonly phase: Phase,
}
  // The episodes. The record changes only as a broadcast ends, and what's on air can't be swapped.
  claim @history.size <= episodes_in_series
  claim if @phase is :planning | :on_air(_) { @history.size < episodes_in_series }
  claim every method except [wrap] { @history == old @history }
  claim every method except [go_on_air, wrap] { airs_the_same(@phase, old @phase) }

  // The money. Planning costs nothing.
  claim books_balance(@cash, @history, @phase)
  claim if @phase is :reviewing(broadcast) { @history.last()?.spent == broadcast.paid }
  claim every method except [go_on_air, wrap] { @cash == old @cash }

  // The larder and the ovens, which only going on air changes.
  claim if @history.is_empty() { starts_bare(@phase, @larder, @ovens) }
  claim every ingredient, amount in @larder { is_leftover(ingredient, amount) }
  claim is_as_the_bill_left_it(@phase, @larder, @ovens)
  claim every method except [go_on_air] { identical(@larder, old @larder) and @ovens == old @ovens }

  // Commissions. Only the player takes one, and replanning never changes which are on offer.
  claim has_each_commission_once(@deck, @history, @phase)
  claim if @taken is some(taken) { is_on_offer(taken, @deck, @history, @phase) }
  claim if @phase is :on_air(broadcast) { broadcast.is_trailed == ends_with_rosette(@history) }
  claim every method except [take_commission, go_on_air] { @taken == old @taken }
  claim every method except [go_on_air] { @deck == old @deck }
  claim every method except [go_on_air, move_on] {
    @commissions_offered() == (old self).commissions_offered()
  }

  // Slots and sponsors are never taken away, and only the player ends a sponsorship.
  claim every method { Int(@slot()) >= Int((old self).slot()) }
  claim every method { @keeps_sponsors_offers(old self) }
  claim every method except [sign] { @sponsor == old @sponsor }

pub Series is Json

pub type Phase = planning | on_air(Broadcast) | reviewing(Broadcast) | finished

pub Phase is Json

// The first episode begins with the whole six-hour pie, for the player to cut down.
pub fn Series.new() -> Series {
  plan = Plan { menu: [Course { dish: :pie }] }
  Series { cash: starting_cash, ovens: 1, larder: Map(), history: [], plan, phase: :planning }
}

// A new series, with its own order of commissions.
pub fn Series.dealt(seed: Int) -> Series { Series { ..Series(), deck: shuffled(seed) } }

// The episode that's being planned, broadcast or reviewed, counting from 1.
pub fn Series.episode_number(self) -> Int {
  if @phase is :planning | :on_air(_) { @history.size + 1 } else { @history.size }
}

pub fn Series.best_rating(self) -> Int {
  claim every aired in @history { aired.rating <= result }
  claim result >= 0 and @has_reached(result)

  best_rating(@history)
}

// Whether any episode so far has had this many viewers.
spec fn Series.has_reached(self, viewers: Int) -> Bool {
  viewers <= 0 or any aired in @history { aired.rating >= viewers }
}

pub fn Series.slot(self) -> Slot {
  // It's the best slot that any episode has earned, and not just the latest.
  claim every slot: Slot { (Int(slot) <= Int(result)) == @has_reached(slot.earned_at) }

  Slot.earned_by(@best_rating())
}

pub fn Series.stale(self) -> List<Dish> { @history.last()?.dishes else [] }

// Whether the next episode to go out is trailed.
pub fn Series.is_trailed(self) -> Bool { ends_with_rosette(@history) }

pub fn Series.draft(self) -> Draft { Draft(@plan.menu, @slot(), @plan.kitchen, @larder, @ovens) }

pub fn Series.change_plan(edit self, change: Change) {
  claim identical(self, Series { ..old self, plan: @plan })
  claim old @phase is :planning or identical(@plan, old @plan)

  if @phase is :planning { @plan.apply(change, @slot()) }
}

pub fn Series.has_offer_from(self, sponsor: Sponsor) -> Bool {
  claim result == @has_reached(sponsor.earned_at)

  sponsor.earned_at <= @best_rating()
}

// The sponsors that the latest episode won over.
pub fn Series.new_sponsors(self) -> List<Sponsor> {
  earlier = @history[..max(@history.size - 1, 0)]
  Sponsor.all.filter(
    it => @has_offer_from(it) and earlier.all(aired => aired.rating < it.earned_at)
  )
}

// A sponsor stays for later episodes, until it's changed.
pub fn Series.sign(edit self, sponsor: Sponsor?) {
  spec is_allowed = if sponsor is some(wanted) { (old self).has_offer_from(wanted) } else { true }
  claim @sponsor == if old @phase is :planning and is_allowed { sponsor } else { old @sponsor }

  if sponsor is some(wanted) and not @has_offer_from(wanted) { return }
  if @phase is :planning { @sponsor = sponsor }
}

// The commissions that the episode being planned may take. The first episode has none.
pub fn Series.commissions_offered(self) -> List<Commission> {
  spec has_commissions = @phase is :planning and @episode_number() >= 2
  claim if has_commissions {
    result == commissions_on_offer(@deck, @slot())
  } else {
    result.is_empty()
  }

  if @phase is :planning and not @history.is_empty() {
    commissions_on_offer(@deck, @slot())
  } else {
    []
  }
}

// Takes one of the offers in place of any other, or gives it back.
pub fn Series.take_commission(edit self, commission: Commission?) {
  spec offered = (old self).commissions_offered()
  spec is_allowed = if commission is some(wanted) { offered.has(wanted) } else { true }
  claim identical(self, Series {
    ..old self,
    taken: if is_allowed { commission } else { old @taken },
  })

  if commission is some(wanted) and not @commissions_offered().has(wanted) { return }
  @taken = commission
}

// What the episode being planned can cost, which includes its commission's advance.
pub fn Series.budget(self) -> Int { @cash + advance_for(@taken) }

// Collects any advance, pays for the plan, and begins its broadcast.
pub fn Series.go_on_air(edit self) fails Refusal {
  claim if fails { identical(self, old self) }
  claim if succeeds {
    @phase is :on_air(broadcast)
      and broadcast.paid == broadcast.episode.bill.amount_due()
      and @cash == old @cash + advance_for(old @taken) - broadcast.paid
      and broadcast.commission == old @taken
      and broadcast.episode.rundown.slot == (old self).slot()
      // The bill lets off only the ovens and ingredients that the show really had.
      and broadcast.episode.bill.ovens_owned == old @ovens
      and every line in broadcast.episode.bill.purchases {
        line.in_larder == stock(old @larder, line.ingredient)
      }
  }

  // What airs is the plan: its dishes, cuts and paces, made in its kitchen, for its sponsor.
  claim identical(@plan, old @plan)
  claim if succeeds and @phase is :on_air(broadcast) {
    broadcast.episode.rundown.follows(planned_script(@plan.menu))
      and broadcast.episode.timetable.kitchen == @plan.kitchen
      and broadcast.sponsor == @sponsor
      and broadcast.stale == (@history.last()?.dishes else [])
      and broadcast.close_ups.is_empty()
  }

  // The show keeps its ovens, and gains just those that it's charged for.
  claim if succeeds and @phase is :on_air(broadcast) {
    @ovens == max(old @ovens, old @plan.kitchen.ovens)
      and broadcast.episode.bill.new_ovens() == (@ovens - old @ovens) * oven_price
  }

  claim if succeeds and @phase is :on_air(broadcast) {
    broadcast.episode.bill.restocks(old @larder, broadcast.episode.rundown.scenes, @larder)
  }

  // Only the episode straight after a rosette is trailed.
  claim if succeeds and @phase is :on_air(broadcast) {
    broadcast.is_trailed == (@history.size > 0 and @history[@history.size - 1].has_rosette())
  }

  // The commission that was taken is gone, and the other offers go to the bottom of the deck.
  spec offered = (old self).commissions_offered()
  claim if succeeds { @deck == after_offering(old @deck, offered, old @taken) }

  // A plan is refused only for a fault that its draft shows, and costs just what that said.
  claim if (old self).draft() returns draft {
    left = old @cash + advance_for(old @taken) - draft.bill.amount_due()
    meets_terms = if old @taken is some(taken) { draft.meets(taken) } else { true }
    is_sound = not @plan.menu.is_empty() and draft.can_be_made() and meets_terms and left >= 0
    succeeds == (old @phase is :planning and is_sound) and (fails or @cash == left)
  }

  if @phase is not :planning { fail Refusal.not_planning }
  episode = Episode.produce(@plan.menu, @slot(), @plan.kitchen, @larder, @ovens)
  if @taken is some(taken) and not episode.meets(taken) { fail Refusal.terms_not_met }
  if episode.bill.total() > @budget() { fail Refusal.too_dear }
  prove every line in episode.bill.purchases { is_leftover(line.ingredient, line.in_larder) }
  (stale, commission, is_trailed) = (@stale(), @taken, @is_trailed())
  left = u32(@budget() - episode.bill.total())

  // The deck moves on now, since the broadcast may earn a slot that would have had other offers.
  proof only_the_taken_one_leaves(@deck, offered, commission)
  @deck = after_offering(@deck, @commissions_offered(), commission)
  @taken = none
  @cash = left
  @ovens = max(@ovens, episode.bill.kitchen.ovens)
  @larder = episode.bill.larder_afterward()
  proof leftovers_add_up(episode.bill, old @larder, episode.rundown.scenes, @larder)
  @phase = :on_air(Broadcast(episode, @sponsor, stale, commission, is_trailed))
}

pub fn Series.call_close_up(edit self, second: Size) {
  if edit @phase is :on_air(broadcast) { broadcast.call_close_up(second) }
}

// Ends the broadcast, and collects what it earned.
pub fn Series.wrap(edit self) {
  claim if old @phase is not :on_air(_) { identical(self, old self) }

  // The episode is recorded once, and earns at least the fee, however it went.
  claim if old @phase is :on_air(ended) {
    @history.last() is some(latest)
      and @history == old @history + [latest]
      and latest.spent == ended.paid
      and @cash >= old @cash + channel_fee
  }

  // Its rating is the average of the audience that was drawn, to the thousand below.
  claim if old @phase is :on_air(ended) and @history.last() is some(latest) {
    curve = ended.audience()
    latest.rating == curve.sum() / curve.size / 1000 * 1000
  }

  // It wins a rosette just if it had a commission, and reached the target that it aired with.
  claim if old @phase is :on_air(ended) and @history.last() is some(latest) {
    latest.commission == ended.commission
      and latest.has_rosette() == (ended.target() is some(target) and latest.rating >= target)
  }

  :on_air(broadcast) = copy @phase else return
  aired = broadcast.record()
  @cash += aired.earned
  @history.push(aired)
  @phase = :reviewing(broadcast)
}

// Leaves the review, for the next episode or the end of the series.
pub fn Series.move_on(edit self) {
  // The player gets every episode of the series, and no more.
  claim if old @phase is :reviewing(_) {
    if @history.size == episodes_in_series { @phase is :finished } else { @phase is :planning }
  } else {
    identical(self, old self)
  }

  // No dish or cut is carried over from one episode's plan to the next.
  claim if old @phase is :reviewing(_) { @plan.menu.is_empty() and @plan.dropped.is_empty() }

  if @phase is not :reviewing(_) { return }
  @plan.menu = []
  @plan.dropped = []
  @plan.kitchen.ovens = @ovens
  @phase = if @history.size < episodes_in_series { :planning } else { :finished }
}

// The rest of this file is the conditions that the claims on Series name.

spec fn on_air(phase: Phase) -> Broadcast? {
  if phase is :on_air(broadcast) { broadcast } else { none }
}

// Both have the same episode on air, for the same sponsor, or neither has any.
spec fn airs_the_same(phase: Phase, before: Phase) -> Bool {
  on_air(phase)?.episode == on_air(before)?.episode
    and on_air(phase)?.sponsor == on_air(before)?.sponsor
}

// Every penny is accounted for, and whatever is on air has already been paid for.
spec fn books_balance(cash: Pence, history: [Aired], phase: Phase) -> Bool {
  cash + Int(on_air(phase)?.paid else 0) - advance_for(on_air(phase)?.commission)
    == starting_cash
      + history.sum(aired => Int(aired.earned) + advance_for(aired.commission) - aired.spent)
}

// The show begins with one oven and a bare larder. That limits what an edited save can pretend to
// have had, to get out of a bill.
spec fn starts_bare(phase: Phase, larder: Larder, ovens: Ovens) -> Bool {
  :on_air(broadcast) = phase else return ovens == 1 and larder.size == 0
  bill = broadcast.episode.bill
  bill.ovens_owned == 1 and every line in bill.purchases { line.in_larder == 0 }
}

spec fn is_as_the_bill_left_it(phase: Phase, larder: Larder, ovens: Ovens) -> Bool {
  if phase is :on_air(broadcast) | :reviewing(broadcast) {
    broadcast.episode.bill.leaves(larder, ovens)
  } else {
    true
  }
}

// A commission is in the deck, on air or in the record, and just once, so it pays once at most.
spec fn has_each_commission_once(deck: [Commission], history: [Aired], phase: Phase) -> Bool {
  every commission in Commission.all {
    deck.count(it => it == commission)
        + (if on_air(phase)?.commission == commission { 1 } else { 0 })
        + history.count(aired => aired.commission == commission)
      == 1
  }
}

// Nothing is on offer outside the planner, so each episode begins with no commission taken.
spec fn is_on_offer(
  commission: Commission,
  deck: [Commission],
  history: [Aired],
  phase: Phase,
) -> Bool {
  phase is :planning
    and not history.is_empty()
    and commissions_on_offer(deck, Slot.earned_by(best_rating(history))).has(commission)
}

spec fn Series.keeps_sponsors_offers(self, before: Series) -> Bool {
  every sponsor: Sponsor {
    if before.has_offer_from(sponsor) { @has_offer_from(sponsor) }
  }
}
