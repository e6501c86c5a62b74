// The user's standing offer, and the form that makes or changes it.
import editing { Draft }
import locale
import text_search
import widgets/combobox { MultiSelect, Option }
import widgets/dialog { Dialog }
import widgets/toasts
import ../../../src/offers { Candidate, MyOffer, Terms }
import ../wording { zone_label }

// Its children go under its buttons.
pub view OfferSection(circle_id: Str, zone_name: Str, offer: MyOffer, children: view()) {
  var is_editing = false

  <section class="stack offer">
    <hgroup>
      <h3>"Your standing offer"</h3>
      <p>
        if offer.terms is some(terms) {
          {describe(terms, offer.friends)}
        } else {
          "Promise your spare days ahead, so that a miss is covered even if nobody notices it."
        }
      </p>
    </hgroup>
    <div class="actions">
      <button class="small" on.click={@is_editing = true}>
        if offer.terms is none { "Make an offer" } else { "Change your offer" }
      </button>
      if offer.terms is not none {
        <button class="small ghost" on.click={await Server.offers.withdraw(circle_id)}>
          "Withdraw it"
        </button>
      }
    </div>
    children()
    if @is_editing {
      <Dialog aria-label="Your standing offer" on.close={@is_editing = false}>
        <OfferForm
          circle_id={circle_id}
          zone_name={zone_name}
          offer={offer}
          on.close={@is_editing = false}
        />
      </Dialog>
    }
  </section>
}

fn describe(terms: Terms, friends: [Candidate]) -> Text {
  names = friends.filter(it => terms.left_out.has(it.id)).map(it => it.name.told_apart)
  whom: Text = if names.is_empty() { "any friend" } else { "any friend but {locale.list(names)}" }
  kept: Text = if terms.keep_back == 0 {
    "nothing"
  } else {
    terms.keep_back.with_noun("spare day", "spare days")
  }

  "It's good for {whom}, and keeps {kept} back."
}

view OfferForm(circle_id: Str, zone_name: Str, offer: MyOffer, on.close) {
  var draft = Draft.of(offer.terms).preset((edit new) => {
    if offer.terms is none { new.set(Terms { keep_back: 0, left_out: [] }) }
  })

  var typed = ""
  live left_out = @draft.left_out.value() else []
  live options = offer.friends.map(it => Option { value: it.id, label: it.name.told_apart })

  <form
    edits={edit @draft}
    key={circle_id}
    on.submit={
      await Server.offers.save(circle_id, form)
      toasts.show("Your offer is saved.", kind: :success)
      on.close()
    }
  >
    <h2>"Your standing offer"</h2>
    <p class="alert">
      "From 18:00 until midnight in {zone_label(zone_name)}, offers are used within a minute of being able to rescue yesterday, even with no page open."
    </p>
    <div>
      <label>
        "Spare days to keep back"
        <input
          aria-label="Spare days to keep back"
          inputmode="numeric"
          value={edit @draft.keep_back}
          required
        />
        <small>"From 0 to 30. You can still give these by hand."</small>
      </label>
    </div>
    <div class="stack left-out">
      <label for="left-out">"Friends to leave out"</label>
      <MultiSelect
        id="left-out"
        chosen={@options.filter(it => @left_out.has(it.value))}
        options={@options.filter(it => text_search.contains(it.label, @typed))}
        no_options="There's nobody else to leave out."
        on.search={@typed = value}
        on.change={@draft.left_out.set(value.map(it => it.value))}
      />
    </div>
    <p class="muted">
      "Offers only act if a streak is on the line and they can cover every miss, and never for someone who was covered on both days before. Nobody else sees what yours says."
    </p>
    <footer>
      <button type="button" on.click={on.close()}>"Cancel"</button>
      <button class="gift">"Save your offer"</button>
    </footer>
  </form>
}
