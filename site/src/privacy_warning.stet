// The app can't tell false accounts from real ones, and members have to know that before they
// enter.
import icons { Icon }

pub view PrivacyWarning() {
  <p class="alert warning">
    <Icon name={icons.triangle_alert}/>
    <span>
      "Your privacy also depends on the others being real colleagues. People who agree on what to enter, or an organizer with false accounts, could work out your pay and your years of experience from the results."
    </span>
  </p>
}
