// Links that hand a road to a friend.
import browser
import router
import widgets/toasts
import ./game
import ./rules/dare { Dare }

pub action copy_dare() {
  skip if running

  some(:home(score)) = game.run.outcome() else return
  time = u32.of(score.time) else return
  dare = Dare { course: game.run.course, time, moves: game.run.paver.moves, eggs: score.eggs }
  target = if score.kind() == :race { "time" } else { "score" }
  if await Clipboard.write("{window.location.origin}{window.location.pathname}?{dare.query()}") {
    toasts.show(
      "Link copied. Whoever opens it gets this road, and your {target} to beat.",
      kind: :success,
    )
  } else {
    toasts.show("This browser wouldn’t copy the link.", kind: :error)
  }
}

// The road stays in the address for just as long as the dare goes on.
pub fn follow() {
  code = router.query("road") else return
  if Dare.read(code, egg_count: router.query("eggs")) is some(dare) {
    game.accept(dare)
    await until not game.run.is_dare()
  } else {
    toasts.show("That link’s road is damaged, so here are the courses instead.", kind: :warning)
  }

  take_road_from_address()
}

fn take_road_from_address() {
  address = URL(window.location.href)
  address.search_params.delete("road")
  address.search_params.delete("eggs")
  window.history.replace_state(none, "", address)
}
