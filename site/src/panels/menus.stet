// The dialogs that stop the game: the pause menu, and the result of a ride.
import icons { Icon }
import widgets/dialog { AlertDialog, Dialog }
import widgets/shortcuts
import ../bests
import ../commands { Request }
import ../game
import ../keyboard
import ../links
import ../rules/bike { Crash }
import ../rules/figures
import ../rules/medal { Medal, points_needed }
import ../rules/run { Outcome }
import ../rules/score { Score, points_per_egg, points_per_second, points_per_ton, time_allowed }

table headline(crash: Crash) -> Str {
  :fell    => "Into the ravine"
  :slammed => "Hit too hard"
  :flipped => "Landed on your head"
}

table remedy(crash: Crash) -> Text {
  :fell    => "You need more speed, or a ramp on the far side of the gap."
  :slammed => "If you came up short, build a taller ramp, and keep the landing side low."
  :flipped => "Holding a lean flips the bike, on the road or in the air. "
    + "Over a jump, lean for just a moment, so that both wheels meet the road together."
}

pub view PauseMenu() {
  <Dialog
    class="menu"
    aria-label="Paused"
    on.close={game.resume()}
    on.keydown={keyboard.key_down(event, is_in_menu: true)}
  >
    <h2>"Paused"</h2>
    <p>"The clock has stopped, and so has the cooling."</p>
    <div class="choices">
      <button class="primary" autofocus on.click={game.resume()}>"Go on"</button>
      <Choice request={:ride_again}/>
      <Choice request={:redo}/>
      <Choice request={:pave_again}/>
      <Choice request={:courses}/>
      <Choice request={:sound}/>
      <Choice request={:switch_kind}/>
      <Choice request={:bring_back}/>
    </div>
  </Dialog>
}

pub view Result(outcome: Outcome) {
  <AlertDialog
    class="menu"
    aria-label="Result"
    on.close={}
    on.keydown={keyboard.key_down(event, is_in_menu: true)}
  >
    match outcome {
      :home(score) => <Receipt score={score}/>
      :crashed(crash) => {
        <h2>{headline(crash)}</h2>
        <p>
          {remedy(crash)}
          if game.run.paver.road.hopper == 0 { " The hopper ran dry, so pave thinner." }
        </p>
      }
    }
    <div class="choices">
      if outcome is :home(_) and game.run.course.next() is some(next) {
        <button class="primary" on.click={game.begin(next)}>"Next: {next.title}"</button>
      }
      <Choice request={:ride_again}/>
      <Choice request={:redo}/>
      <Choice request={:pave_again}/>
      <Choice request={:courses}/>
      if outcome is :home(_) {
        <button on.click={links.copy_dare()}><Icon name={icons.link}/>"Dare a friend"</button>
      }
      <Choice request={:switch_kind}/>
      <Choice request={:bring_back}/>
    </div>
  </AlertDialog>
}

view Receipt(score: Score) {
  live medal = Medal.won(game.run.course, score)

  <h2>"Home!" <span class="medal {@medal.name}">{@medal.title}</span></h2>
  <dl class="receipt">
    <div>
      <dt>
        "Rode home in {figures.seconds(score.time)} s"
        <small>"{points_per_second} points a second under {time_allowed / 1000}"</small>
      </dt>
      <dd>{score.time_points().with_commas()}</dd>
    </div>
    <div>
      <dt>
        "Kept {figures.tons(score.leftover)} tons" <small>"{points_per_ton} points a ton"</small>
      </dt>
      <dd>{score.asphalt_points().with_commas()}</dd>
    </div>
    if score.eggs is some(eggs) {
      <div>
        <dt>
          "Brought {figures.whole_eggs(eggs)}" <small>"{points_per_egg} points an egg"</small>
        </dt>
        <dd>{score.egg_points().with_commas()}</dd>
      </div>
    }
    <div class="total"><dt>"Score"</dt><dd>{score.total().with_commas()}</dd></div>
  </dl>
  <p id="standing">{standing(score)}</p>
}

// How a score compares with the friend's, or with the player's best and the next medal.
fn standing(score: Score) -> Text {
  if game.run.origin is :dare(theirs) {
    // After a redo the two hoppers may differ, so then even a race goes by points.
    if score.kind() == :race and not game.run.is_redone() {
      return against_friend(score.time, theirs.time)
    }

    return against_friends_score(score.total(), theirs.total())
  }

  course = game.run.course
  best = bests.best_on(score.kind(), course) else score
  record = if game.run.origin == :borrowed {
    "Part of this road came from a link, so it sets no best."
  } else if bests.is_latest_a_best {
    "That’s your best yet."
  } else {
    "Your best is {best.total().with_commas()}."
  }

  next = Medal.won(course, score).next() else return record
  "{record} {next.title} is at {points_needed(score.kind(), course, next).with_commas()}."
}

// The times are compared as the clock shows them, in hundredths.
fn against_friend(yours: Int, theirs: Int) -> Text {
  lead = (theirs / 10 - yours / 10) * 10
  if lead == 0 { return "A dead heat with your friend." }
  margin = figures.seconds(lead.abs())
  if lead > 0 {
    "You beat your friend by {margin} s."
  } else {
    "Your friend was {margin} s faster."
  }
}

fn against_friends_score(yours: Int, theirs: Int) -> Text {
  if yours == theirs { return "A tie with your friend’s {theirs.with_commas()}." }
  lead = (yours - theirs).abs()
  margin = "{lead.with_commas()} {if lead == 1 { "point" } else { "points" }}"
  if yours > theirs {
    "You beat your friend’s {theirs.with_commas()} by {margin}."
  } else {
    "Your friend’s {theirs.with_commas()} beat you by {margin}."
  }
}

// A button for a command, if that can be given now.
pub view Choice(request: Request) {
  command = commands.available.first_where(command => command.id == request) else return

  <button
    class.wide={request == :bring_back}
    aria-label={command.label}
    on.click={commands.carry_out(request)}
  >
    {command.label}
    <shortcuts.KeyCaps keys={command.keys}/>
  </button>
}
