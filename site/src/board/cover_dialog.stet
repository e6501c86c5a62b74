// Asks before a spare day is spent, since it can't be taken back.
import calls
import time { Date }
import widgets/dialog { Dialog }
import ../../../src/covers { Miss }
import ../../../src/rescue { Effect }
import ../layout { Field }

pub view CoverDialog(circle_id: Str, day: Date, miss: Miss, effect: Effect, on.close) {
  live is_warned = effect is :strands | :in_vain
  live decision = calls.deciding_on(@is_warned)

  <Dialog aria-label="Give a spare day" on.close={on.close()}>
    <form on.submit={await Server.covers.give(circle_id, miss.id, day, @decision.seen, form)}>
      <h2>"Give {miss.name.told_apart} a spare day?"</h2>
      <p class="alert" class.warning={@is_warned}>{advice(effect)}</p>
      <Field
        label="A note to go with it (optional)"
        name="note"
        placeholder="I've got you."
        autocomplete="off"
      />
      <p class="muted">
        "It can't be taken back. If another friend gets there first, you keep your day."
      </p>
      <footer>
        <button type="button" on.click={on.close()}>"Cancel"</button>
        <button class="gift">"Give my spare day"</button>
      </footer>
    </form>
  </Dialog>
}

table advice(effect: Effect) -> Str {
  :saves_the_day => "This rescues yesterday."
  :helps         => "This helps, but every other miss has to be covered too."
  :strands       => "Yours is the only spare day that can cover another friend. Spend it here, and yesterday is lost."
  :in_vain       => "There aren't enough spare days for every miss, so this won't save the streak."
}
