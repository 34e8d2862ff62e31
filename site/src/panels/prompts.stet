// What the game says while it's being played.
import icons { Icon }
import ../game
import ../rules/advice { advice }
import ../rules/figures
import ../rules/score { Score }
import ./menus { Choice }

// "Go!" stays up for this many ms of the ride: long enough to read, and gone before the first jump.
const go_time = 600

fn dare_in_words(theirs: Score) -> Text {
  ride = "A friend paved this road, and rode it home in {figures.seconds(theirs.time)} s"
  eggs = theirs.eggs else return "{ride}."
  "{ride} with {figures.whole_eggs(eggs)}."
}

// This fills the sky between the dashboard and the deck.
pub view Callout() {
  <div class="callout">
    if game.phase == :ready {
      if game.run.origin is :dare(theirs) { <p class="dare">{dare_in_words(theirs)}</p> }
      <button class="primary" autofocus on.click={game.set_off()}>
        if game.is_paving { "Start paving" <Icon name={icons.arrow_right}/> } else { "Ride it" }
      </button>
      if game.is_paving {
        <Choice request={:switch_kind}/><Choice request={:bring_back}/>
      } else if game.run.is_dare() {
        <Choice request={:redo}/>
      }
    } else if not game.is_paving and game.run.ride_time() < go_time {
      beat = game.run.countdown()
      <p class="countdown" key={beat}>
        if beat > 0 { "{beat}" } else { "Go!" }
      </p>
    }
  </div>
}

pub view Coach() {
  <p class="coach"><Icon name={icons.hard_hat}/><span>{advice(game.run).words}</span></p>
}
