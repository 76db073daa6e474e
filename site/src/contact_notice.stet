// Warns staff while a referral would give customers no way to reach support.
import icons { Icon }
import ../../share/support_contact { Problem }

table warning(problem: Problem) -> Str {
  :blank            => "No support contact is set, so a referral gives customers no way to reach us."
  :still_the_sample => "The support contact is still the sample's, which is made up."
}

pub view ContactNotice(contact: Str, may_set: Bool) {
  problem = support_contact.problem(contact) else return

  <div class="alert warning contact-notice">
    <Icon name={icons.triangle_alert}/>
    <div>
      "{warning(problem)} "
      if may_set {
        <a href="/contact">"Set the support contact"</a>
      } else {
        "Ask an admin to set it."
      }
    </div>
  </div>
}
