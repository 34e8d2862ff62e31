@import "stet/look";

@palette { color: #ffc531; gray: warm }

main {
  --yellow: #ffc531;
  --panel: #1d1922e0;
  --dim: #cbc2cc;
  --hot-asphalt: #ff2a12;
  --cold-asphalt: #1f1d26;
  position: fixed;
  inset: 0;
  overflow: hidden;
  color: #fffaf0;
  background: linear-gradient(var(--zenith), var(--horizon) 58%);
}

.scene { position: absolute; inset: 0; width: 100%; height: 100%; user-select: none }

.overlay {
  position: absolute;
  inset: 0;
  display: flex;
  flex-direction: column;
  align-items: center;
  gap: 0.6rem;
  padding: clamp(0.4rem, 2vmin, 1rem);
  user-select: none;
}

/*
 * Toasts and Stet's own notices would be at the foot of the window, where the pads are. So they
 * hang from its top, beside Pause, and scroll sooner than reach the deck. Where there is room,
 * they're in the middle, which leaves the hopper and the clock in view.
 */
.toasts, #notices {
  --top: 0.4rem;
  --left: calc(50vw - var(--width) / 2);

  /* This much is left on each side, for the hopper's figure on one and the buttons on the other. */
  --side-room: 9.5rem;
  --width: min(24rem, 100vw - 2 * var(--side-room));

  /* The deck reaches this high at its tallest, when the lever has a row above the pads. */
  --deck-room: 11.5rem;
  --toasts-inset: var(--top) auto auto var(--left);
  inset: var(--toasts-inset);
  width: var(--width);

  /* The toasts' list has a max-height in its style attribute, which only !important overrides. */
  max-height: calc(100dvh - var(--top) - var(--deck-room)) !important;
  overflow-y: auto;
  scrollbar-width: none;
  font-size: 0.82rem;
  line-height: 1.25;
}

.toast { margin: 0 0 0.25rem; padding-block: 0.25rem; box-shadow: none; color: #1d1922 }
#notices { padding-inline: 0.8rem }
#notices p { gap: 0.5rem; margin-block: 0.4rem }

/* Stet's notice ends at 4.3rem on the narrowest phone, where it's tallest. Toasts go just below. */
.toasts.below-notice { --top: 4.6rem }

@media (width < 37.5rem) {
  .toasts, #notices { --left: 0.4rem; --width: min(24rem, 100vw - 7.5rem) }
}

/* On a phone that's on its side, the deck is one row, and a menu's buttons are on the right. */
@media (height < 500px) and (width >= 560px) {
  .toasts, #notices { --deck-room: 5rem }
  dialog :is(.toasts, #notices) { --left: 0.4rem; --width: min(24rem, 50vw - 0.4rem) }
}

/* Each course has its own time of day, from morning to midnight. */
.course-creek {
  --zenith: #5aa7cf; --horizon: #fde6c0; --mesa: #c9795c; --earth: #94523b; --sand: #ecc088;
  --cactus: #5d8a5e; --sun: #fff6d8; --sun-place: 720px -560px; --cloud: #fff; --starlight: 0;
}

.course-potholes {
  --zenith: #3f93d2; --horizon: #e4f1ea; --mesa: #b69a78; --earth: #93683f; --sand: #f0d9a0;
  --cactus: #5f8f58; --sun: #fffef2; --sun-place: 300px -780px; --cloud: #fff; --starlight: 0;
}

.course-mesa {
  --zenith: #6b8fc4; --horizon: #ffd292; --mesa: #bf5f40; --earth: #8a3f2c; --sand: #efab6c;
  --cactus: #57774c; --sun: #fff0bd; --sun-place: -420px -560px; --cloud: #fff0dc; --starlight: 0;
}

.course-badlands {
  --zenith: #43387a; --horizon: #ffa577; --mesa: #8a4a6c; --earth: #7a4055; --sand: #dd9678;
  --cactus: #463a58; --sun: #ffe0a3; --sun-place: -520px -330px; --cloud: #ffb3a0; --starlight: 0.3;
}

.course-leap {
  --zenith: #0c1233; --horizon: #6577b4; --mesa: #48548f; --earth: #4a4b7d; --sand: #c3c7ea;
  --cactus: #263457; --sun: #eef1ff; --sun-place: 560px -680px; --cloud: #6473b0; --starlight: 0.9;

  /* A dark ravine would look like more asphalt at night, so this one has moonlit mist in it. */
  --mist: #93a0d6;
}

.medal {
  padding: 0.15rem 0.7rem;
  border-radius: 1rem;
  color: #1d1922;
  font-size: 0.9rem;
  font-style: normal;
  font-weight: 800;
}

.bronze { background: #e09a63 }
.silver { background: #d5dae3 }
.gold { background: var(--yellow) }
