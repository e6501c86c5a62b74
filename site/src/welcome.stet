// What a visitor sees in place of any screen that needs an account.
import icons { Icon }
import router
import ./sign_in { SignInForm }

pub view Welcome() {
  <main class="welcome">
    <div class="pitch">
      <p class="name"><Icon name={icons.flame}/>"Spare Days"</p>
      <h1>"One streak. All of you."</h1>
      <ul>
        <li>
          <span class="mark checked_in"><Icon name={icons.check}/></span>
          "Each friend picks a daily habit. A day counts when everyone checks in."
        </li>
        <li>
          <span class="mark kept"><Icon name={icons.ticket}/></span>
          "Every seven check-ins earn you a spare day."
        </li>
        <li>
          <span class="mark covered"><Icon name={icons.heart}/></span>
          "You can only spend it on someone else, to cover the day they missed."
        </li>
      </ul>
    </div>
    <div class="stack sign-in">
      if router.segments().first() == "join" {
        <p class="alert">
          "You've been invited to a circle. Sign in or create an account to see it."
        </p>
      }
      <SignInForm/>
    </div>
  </main>
}
