// Links that hand a road to a friend.
import browser
import router
import widgets/toasts
import ./game
import ./rules/challenge { Challenge }

pub action copy_challenge() {
  skip if running

  some(:home(score)) = game.run.outcome() else return
  time = u32.of(score.time) else return
  code = Challenge { course: game.run.course, time, moves: game.run.paver.moves }.code()
  if await Clipboard.write("{window.location.origin}{window.location.pathname}?road={code}") {
    toasts.show(
      "Link copied. Whoever opens it gets this road, and your time to beat.",
      kind: :success,
    )
  } else {
    toasts.show("This browser wouldn’t copy the link.", kind: :error)
  }
}

pub fn open_challenge() {
  code = router.query("road") else return
  if Challenge.read(code) is some(challenge) {
    game.accept(challenge)
  } else {
    toasts.show("That link’s road is damaged, so here are the courses instead.", kind: :warning)
  }
}
