// The controls along the bottom. Each pad does what its arrow key does.
import icons { Icon }
import ../game
import ../input { Direction }
import ../rules/figures
import ../rules/plate { max_tilt, percent_per_notch }
import ../steering

// At full tilt a needle is this many degrees from level, which is where the scale's arc ends.
const dial_sweep = 35.0

// The scale has a mark at every notch. Each is a dash of this share of a notch, as in deck.css, so
// the arc is measured as all of the notches and then the last mark.
const mark_width = 0.15
const scale_length = F64(2 * max_tilt) + mark_width

table pad_label(direction: Direction, is_paving: Bool) -> Str {
  :up    | true  => "Tilt up"
  :down  | true  => "Tilt down"
  :left  | true  => "Level"
  :right | true  => "Hurry"
  :up    | false => "Throttle"
  :down  | false => "Brake"
  :left  | false => "Lean forward"
  :right | false => "Lean back"
}

fn arrow(direction: Direction) -> icons.Drawing {
  match direction {
    :up => icons.arrow_up
    :down => icons.arrow_down
    :left => icons.arrow_left
    :right => icons.arrow_right
  }
}

pub view Deck() {
  <div class="deck">
    <div class="pads"><Pad direction={:left}/><Pad direction={:right}/></div>
    if game.is_paving { <Lever/> }
    <div class="pads last"><Pad direction={:down}/><Pad direction={:up}/></div>
  </div>
}

// The empty `on.pointermove` makes a pad keep a finger that slides off it, until that lifts.
view Pad(direction: Direction) {
  <button
    class="pad plain"
    class.held={input.is_held(direction)}
    tabindex="-1"
    on.pointerdown={if event.button == 0 { steering.press(:pointer(event.id), direction) }}
    on.pointermove={}
    on.pointerup={input.release(:pointer(event.id))}
    on.pointercancel={input.release(:pointer(event.id))}
    on.contextmenu={event.prevent_default()}
  >
    <Icon name={arrow(direction)}/>
    {pad_label(direction, game.is_paving)}
  </button>
}

// The dial's two needles show how far the plate is behind the lever.
view Lever() {
  live road = game.run.paver.road
  live grade = figures.grade(game.tilt * percent_per_notch)

  <div class="lever">
    <svg viewBox="-8 -44 84 88" aria-hidden="true">
      <path
        class="scale"
        d="M57.3,-40.2 A70,70 0 0 1 57.3,40.2"
        pathLength={scale_length.to_fixed(2)}
      />
      <path class="needle wanted" d="M0,0 H62" transform={needle(F64(game.tilt))}/>
      <path class="needle reached" d="M0,0 H46" transform={needle(game.run.paver.plate.notches())}/>
    </svg>
    <dl>
      <div><dt>"Tilt"</dt><dd id="tilt">{@grade}</dd></div>
      <div>
        <dt>"Depth"</dt>
        <dd id="depth">"{figures.inches(@road.depth_at(@road.patches.size - 1))} in"</dd>
      </div>
    </dl>
    // A new key ends any drag, which would otherwise pull the lever from where the game has put it.
    <input
      type="range"
      key={game.scene_changes}
      aria-label="Tilt lever"
      aria-valuetext={@grade}
      min={-max_tilt}
      max={max_tilt}
      value={Int(game.tilt)}
      on.input={game.set_tilt(value)}
    />
  </div>
}

fn needle(notches: F64) -> Text {
  degrees = notches * (dial_sweep / F64(max_tilt))
  "rotate({(0.0 - degrees).to_fixed(1)})"
}
