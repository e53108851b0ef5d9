// The commissions on offer for the episode that's being planned, and its trailer.
import icons { Icon }
import ../format
import ../game
import ../rules/commissions { Commission }

pub view Commissions() {
  live offered = game.current.commissions_offered()

  <section class="commissions" aria-labelledby="commissions">
    <header>
      <h2 id="commissions">"Commissions"</h2>
      <p class="note">
        if @offered.is_empty() {
          "The channel has no more for this slot."
        } else {
          "Take one if you like. Meet its terms for the advance, and its target for a rosette."
        }
      </p>
      if game.current.is_trailed() { <Trailer/> }
    </header>
    <div class="cards">
      for commission in @offered { <CommissionCard commission={commission}/> }
    </div>
  </section>
}

view Trailer() {
  live opening = game.current.slot().opening_audience(true)

  <p id="trailer">
    <Icon name={icons.megaphone}/>
    "This episode is trailed. It opens with {format.viewers(@opening)} viewers, and its commissions' targets are a tenth higher."
  </p>
}

view CommissionCard(commission: Commission) {
  live is_taken = game.current.taken == commission
  live target = commission.target(game.current.slot(), game.current.is_trailed())

  <button
    class="plain commission"
    aria-label={commission.label}
    aria-describedby="terms-{commission.name}"
    aria-pressed={@is_taken}
    on.click={game.take_commission(if @is_taken { none } else { commission })}
  >
    <strong>{commission.label}</strong>
    <small>
      if @is_taken { <Icon name={icons.check}/> "Taken. Give it back" } else { "Take it" }
    </small>
    <span id="terms-{commission.name}" class="terms">
      <span>{commission.terms}</span>
      <span class="sums">
        <span>"Advance " <b>{format.pounds(commission.advance)}</b></span>
        " "
        <span>"Target " <b>{format.viewers(@target)}</b></span>
      </span>
    </span>
  </button>
}
