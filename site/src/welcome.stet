// What people see before they're members.
import icons { Icon }
import ./explainer { Explainer }
import ./privacy_warning { PrivacyWarning }
import ./sign_in { SignInForm }

pub view Welcome() {
  <main class="welcome">
    <div class="stack">
      <p class="eyebrow">"Pay Ranges Among Peers"</p>
      <h1>"Know what your work pays. Keep your own pay private."</h1>
      <p class="lead">
        "Once a year, members pool their pay. No screen shows your entry to anyone else, not even the organizer, and every published figure stands for at least five people."
      </p>
      <PrivacyWarning/>
    </div>
    <SignInForm/>
    <Explainer/>
  </main>
}

pub view NewcomerWelcome() {
  <div class="empty">
    <Icon name={icons.hourglass}/>
    <h1>"You're on the list"</h1>
    <p>
      "An organizer checks each newcomer, so that only real colleagues are in the pool. You'll get an email once they've let you in."
    </p>
  </div>
}
