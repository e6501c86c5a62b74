// Yesterday's misses, and whether they can still be covered.
import avatar { Avatar }
import icons { Icon }
import time { Date }
import ../../../src/covers { Miss, Yesterday }
import ../../../src/rescue { Prospect }
import ../marks { StandingMark }
import ./cover_dialog { CoverDialog }
import ./offer_forecast { OfferForecast }

pub view RescuePanel(circle_id: Str, yesterday: Yesterday, is_on_the_line: Bool) {
  live is_rescued = yesterday.misses.is_empty()

  if @is_rescued and yesterday.covered.is_empty() { return }
  <section class="card rescue" class.lost={yesterday.prospect is :out_of_reach}>
    <hgroup>
      if @is_rescued {
        <h2>"Yesterday was rescued"</h2>
        <p>"That's what friends are for."</p>
      } else {
        <h2>{headline(yesterday.prospect)}</h2>
        <p>{explanation(yesterday.prospect)}</p>
        if is_on_the_line { <OfferForecast circle_id={circle_id}/> }
      }
    </hgroup>
    <ul>
      for miss in yesterday.misses {
        <MissRow circle_id={circle_id} day={yesterday.date} miss={miss}/>
      }
      for miss in yesterday.covered {
        <li>
          <StandingMark standing={:covered}/>
          <div>
            <strong>"{miss.giver.told_apart} covered {miss.name.told_apart}"</strong>
            if miss.is_from_offer { <small>"From a standing offer"</small> }
            if not miss.note.is_blank() { <q>{miss.note}</q> }
          </div>
        </li>
      }
    </ul>
  </section>
}

table headline(prospect: Prospect) -> Str {
  :ready           => "Yesterday can be rescued"
  :after_check_ins => "Yesterday isn't lost yet"
  :out_of_reach    => "Yesterday can't be rescued"
}

table explanation(prospect: Prospect) -> Str {
  :ready           => "There are enough spare days. Cover every miss before midnight, and it counts."
  :after_check_ins => "There aren't enough spare days yet, but today's check-ins would earn them."
  :out_of_reach    => "There aren't enough spare days in the right hands. Today is a fresh start."
}

view MissRow(circle_id: Str, day: Date, miss: Miss) {
  var is_covering = false

  <li>
    <Avatar name={miss.name.plain}/>
    <div>
      <strong>
        if miss.is_me { "You missed it" } else { "{miss.name.told_apart} missed it" }
      </strong>
      if miss.is_me {
        <small>"Only a friend can cover you."</small>
      } else if miss.effect is none {
        <small>"You have no spare day to give."</small>
      }
    </div>
    if miss.effect is some(effect) {
      <button class="gift" aria-label="Cover {miss.name.told_apart}" on.click={@is_covering = true}>
        <Icon name={icons.heart}/>"Cover"
      </button>
      if @is_covering {
        <CoverDialog
          circle_id={circle_id}
          day={day}
          miss={miss}
          effect={effect}
          on.close={@is_covering = false}
        />
      }
    }
  </li>
}
