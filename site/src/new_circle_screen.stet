// The form that starts a circle.
import locale
import router
import widgets/combobox { Option, SearchableSelect }
import ../../src/circles { ZoneSearch }
import ./layout { Field, HomeLayout }
import ./wording { zone_label }

view NewCircleScreen() at "/new" in HomeLayout {
  <title>"Start a circle"</title>
  <form
    class="card lone-card"
    on.submit={
      id = await Server.circles.start(form)
      router.push("/circles/{id}")
    }
  >
    <hgroup>
      <h1>"Start a circle"</h1>
      <p>
        "You'll be its organizer, who admits friends and grants pauses. Today is its first day."
      </p>
    </hgroup>
    <Field label="Circle name" name="name" placeholder="The Early Birds" required autofocus/>
    <Field label="Your daily habit" name="habit" placeholder="Walk for 20 minutes" required/>
    <ZoneField/>
    <button class="primary">"Start the circle"</button>
  </form>
}

view ZoneField() {
  var typed: ZoneSearch = ""
  live zones = Server.circles.zones_matching(@typed)

  <div>
    <label>
      "Time zone"
      <SearchableSelect
        name="zone"
        aria-label="Time zone"
        required
        initial={locale.zone_name().map(name => zone_option(name))}
        options={@zones?.map(name => zone_option(name))}
        on.search={if ZoneSearch.of(value) is some(search) { @typed = search }}
      />
      <small>"Everyone's day ends at midnight there. It can't be changed later."</small>
    </label>
  </div>
}

fn zone_option(name: Str) -> Option { Option { value: name, label: zone_label(name) } }
