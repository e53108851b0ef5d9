// The production office, where the next episode is planned.
import icons { Icon }
import widgets/tabs
import ../checks { advice }
import ../format
import ../game
import ../rules/sponsors { Sponsor }
import ./backstage { Backstage }
import ./commissions { Commissions }
import ./desk { Desk }
import ./menu { Menu }
import ./progress { Progress }
import ./shopping { Shopping }
import ./sponsor_offers { SponsorOffers }

type Department = backstage | shopping | sponsor | ratings

pub view Planner() {
  <main id="screen" tabindex="-1">
    <div class="office">
      <p class="director">
        <strong><Icon name={icons.headset}/>"Director"</strong>
        <span id="advice" role="status">{advice(game.all_checks)}</span>
      </p>
      if game.current.episode_number() > 1 { <Commissions/> }
      <Menu/>
      <Departments/>
    </div>
    <Desk/>
  </main>
}

view Departments() {
  var open = Department.backstage
  live has_sponsor_to_sign =
    game.current.sponsor is none and Sponsor.all.any(it => game.current.has_offer_from(it))

  <section class="panel" aria-label="Production">
    <tabs.Tabs
      id="departments"
      aria-label="Departments"
      items={Department.all}
      selected={@open}
      on.select={@open = value}
    >
      view label(department) {
        match department {
          :backstage => "Backstage"
          :shopping => "Bill {format.pounds(game.draft.bill.total())}"
          :sponsor => {
            "Sponsor"
            if @has_sponsor_to_sign { " " <span class="badge primary">"Offers"</span> }
          }
          :ratings => "Ratings"
        }
      }
    </tabs.Tabs>
    <tabs.Panel id="departments" class="department">
      match @open {
        :backstage => <Backstage/>
        :shopping => <Shopping/>
        :sponsor => <SponsorOffers/>
        :ratings => <Progress/>
      }
    </tabs.Panel>
  </section>
}
