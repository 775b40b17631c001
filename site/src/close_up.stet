// One pass's picture of a contact.
import ./expedition
import ./look { Look }
import ./pixels { Pixels }

pub view CloseUp(sight: Look) {
  live echoes = sight.picture(expedition.bottom)

  <div class="close-up">
    <Pixels pixels={@echoes} label="Close-up, with the sonar to the left"/>
    <span class="sonar">"◂ sonar, {sight.range.to_fixed(0)} m"</span>
  </div>
}
