// What happens when the player turns away from the page, or leaves it.
import ./game
import ./input
import ./remembered_road

// Whether the player has left the page. Back can bring it to life again, just as it was.
var is_closed = false

// The game doesn't go on behind the player's back, and a key that's let go there is never reported.
pub fn pause_when_unattended() {
  loop {
    await Window.wait_for(["blur", "visibilitychange"])
    input.release_all()
    if game.phase == :playing { game.pause() }
  }
}

// A reload throws the road away, as does closing the page or going to another.
pub fn throw_away_on_closing() {
  loop {
    await Window.wait_for(["pagehide"])
    remembered_road.throw_away(game.run)
    @is_closed = true
    update_hidden_copy()

    await Window.wait_for(["pageshow"])
    @is_closed = false
    update_hidden_copy()
  }
}

pub fn keep_a_copy_while_hidden() {
  remembered_road.recover_hidden_copy()
  loop {
    update_hidden_copy()
    await Window.wait_for(["visibilitychange"])
  }
}

// A page is hidden as it closes too, but its road has been thrown away once, and mustn't be again
// at the next load.
fn update_hidden_copy() {
  if Window.is_visible() or @is_closed {
    remembered_road.discard_hidden_copy()
  } else {
    remembered_road.keep_hidden_copy(game.run)
  }
}
