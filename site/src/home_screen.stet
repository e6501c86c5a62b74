// The first screen lists the user's circles.
import locale
import ../../src/circles
import ./layout { Field, Layout }

view HomeScreen() at "/" in Layout {
  live names = await Server.circles.mine()

  <header>
    <h1>"Your circles"</h1>
    <button on.click={Server.sign_out("/")}>"Sign out"</button>
  </header>
  <ul class="list">
    for i, name in @names key i { <li>{name}</li> }
  </ul>
  <form on.submit={_ = await Server.circles.start(form)}>
    <Field label="Circle name" name="name" required/>
    <Field label="Your daily habit" name="habit" required/>
    <Field label="Time zone" name="zone" value={locale.zone_name() else "UTC"} required/>
    <button class="primary">"Start the circle"</button>
  </form>
}
