// Whether standing offers will rescue yesterday.
import locale
import ../../../src/offers

pub view OfferForecast(circle_id: Str) {
  live forecast = Server.offers.forecast(circle_id)

  match @forecast {
    some(:needs_a_friend) => <p class="forecast">
      "Standing offers can't rescue yesterday, so a friend has to step in."
    </p>
    some(:will_rescue(names)) => <p class="forecast">
      "As things stand, standing offers will rescue yesterday at 18:00."
      if not names.is_empty() { " Yours would cover {locale.list(names)}." }
    </p>
    some(:nothing_at_stake) | none => {}
  }
}
