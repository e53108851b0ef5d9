// The sponsors' offers.
import ../format
import ../game
import ../rules/sponsors { Sponsor }

pub view SponsorOffers() {
  <p class="note">
    "Ratings bring sponsors. You can have one for each episode, and it pays after the broadcast."
  </p>
  for sponsor in Sponsor.all { <SponsorCard sponsor={sponsor}/> }
}

view SponsorCard(sponsor: Sponsor) {
  live is_open = game.current.has_offer_from(sponsor)
  live is_signed = game.current.sponsor == sponsor

  <button
    id="offer-{sponsor.name}"
    class="plain offer"
    aria-pressed={@is_signed}
    disabled={not @is_open}
    on.click={game.sign(if @is_signed { none } else { sponsor })}
  >
    <span>
      <strong>{sponsor.label}</strong>
      <small>"{format.pounds(sponsor.rate)} for each {sponsor.wish}"</small>
    </span>
    <span class="worth">
      if @is_open {
        <b>{format.pounds(sponsor.pays_for(game.draft.scenes))}</b>
        <small>
          if @is_signed { "Signed" } else { "Click to sign" }
        </small>
      } else {
        <small>"Wants {format.viewers(sponsor.earned_at)}"</small>
      }
    </span>
  </button>
}
