// Whose road a run is on.
import ./score { Score }

pub type Origin =
  // It's the foreman's, and plays behind the title.
  | foreman
  // The player began it, and only such a road can set a best.
  | own
  // It's a friend's, from a link, and their dare goes on. The player may have redone part of it.
  | dare(score_to_beat: Score)
  // It began as a friend's, and was brought back without the dare. It's never the player's own.
  | borrowed
