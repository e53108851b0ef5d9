// An episode that has been paid for and is going out: who watches it, and what it earns.
import json { Json }
import ./aired { Aired }
import ./audience { audience, close_up_seconds, lost_by_waiting, max_close_ups, rating }
import ./bill { Pence }
import ./commissions { Commission }
import ./dishes { Dish }
import ./episode { Episode }
import ./rundown { dishes_served, copies_for }
import ./sponsors { Sponsor }

// The channel pays this for an episode, however it goes.
pub const channel_fee = 3500

// `stale` has the dishes of the episode before.
pub type Broadcast {
  pub readonly episode: Episode,
  pub readonly paid: Pence,
  pub readonly sponsor: Sponsor?,
  pub readonly stale: List<Dish>,
  pub readonly close_ups: List<Size> = [],
  pub readonly commission: Commission? = none,
  pub readonly is_trailed: Bool = false,
}
  // The whole bill has been paid, even if the broadcast was read from a save.
  claim @paid == @episode.bill.amount_due()
  // A commission is only ever paid for a broadcast that meets its terms.
  claim if @commission is some(commission) {
    commission.is_met(@episode.rundown.scenes, @episode.rundown.slot, @paid)
  }

pub Broadcast is Json

pub fn Broadcast.new(
  take episode: Episode,
  sponsor: Sponsor?,
  take stale: List<Dish>,
  commission: Commission?,
  is_trailed: Bool,
) -> Broadcast {
  require if commission is some(taken) { episode.meets(taken) }

  Broadcast { paid: u32(episode.bill.total()), episode, sponsor, stale, commission, is_trailed }
}

// This is the curve that's drawn and rated.
pub fn Broadcast.audience(self) -> List<Size> {
  claim result.size == @episode.rundown.slot.seconds + 1
  claim result[0] * 10 == @episode.rundown.slot.lead_in * (if @is_trailed { 11 } else { 10 })
  claim every second in 0..@episode.rundown.slot.seconds {
    if @episode.rundown.scene_at(second).is_waiting() {
      result[second + 1] < result[second] or result[second + 1] == 0
    }
  }

  claim every second in 0..@episode.rundown.slot.seconds {
    result[second] - result[second + 1] <= lost_by_waiting(result[second], @close_ups, second)
  }

  audience(@episode.rundown, @stale, @close_ups, @is_trailed)
}

pub fn Broadcast.opening_audience(self) -> Size {
  @episode.rundown.slot.opening_audience(@is_trailed)
}

pub fn Broadcast.target(self) -> Int? {
  @commission.map(it => it.target(@episode.rundown.slot, @is_trailed))
}

pub fn Broadcast.can_close_up(self, second: Size) -> Bool {
  @close_ups.size < max_close_ups
    and second < @episode.rundown.slot.seconds
    and @close_ups.all(start => start + close_up_seconds <= second)
}

pub fn Broadcast.call_close_up(edit self, second: Size) {
  if @can_close_up(second) { @close_ups.push(second) }
}

pub fn Broadcast.sponsorship(self) -> Int { @sponsor?.pays_for(@episode.rundown.scenes) else 0 }

// What the advertisers pay for an audience, on top of the channel's fee.
pub fn advertising(viewers: Size) -> Int { viewers / 1000 * 12 }

// What the series keeps of this broadcast, once it has ended.
pub fn Broadcast.record(self) -> Aired {
  (slot, scenes) = (@episode.rundown.slot, @episode.rundown.scenes)
  viewers = rating(@audience())
  Aired {
    slot,
    dishes: dishes_served(scenes),
    copies: copies_for(scenes).size,
    rating: viewers,
    spent: @paid,
    earned: u32(channel_fee + advertising(viewers) + @sponsorship()),
    commission: @commission,
    is_trailed: @is_trailed,
  }
}
