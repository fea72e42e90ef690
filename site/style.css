@import "stet/look";
@import "./layouts.css";

@palette { color: #2bb8c9 }

:root {
  --radius: 12px;
  --font-heading: "Iowan Old Style", "Palatino Linotype", Palatino, Georgia, serif;
  --ink: #0b1626;
  --skin: #241d4f;
  --bare: #372e6e;
  --hollow: #171436;
  --hollow-edge: #8f88c9;
  --pearl: #fbf6ec;
  --cut: #ffd75e;
  --counted: #a5ecf2;
  --chosen: #6df5ff;
  --trial: #ffa94d;
  --struck: #f5b8e4;
  --glass: #ffffff12;
  --glass-edge: #ffffff26;
  --wrong: #ff7b7b;
  --wrong-dark: #8f1425;
  background: #06121f;
}

/* Whatever has this class is given a species' --hue and --lower-hue. */
.tinted { --middle-hue: calc((var(--hue) + var(--lower-hue)) / 2) }

.sea {
  overflow-x: clip;
  isolation: isolate;
  display: flex;
  flex-direction: column;
  min-height: 100dvh;
  background:
    radial-gradient(120% 70% at 30% -10%, var(--surface), transparent),
    linear-gradient(var(--water), #06121f);
}

[data-depth=pool] { --surface: #17818c; --water: #0b4558 }
[data-depth=kelp] { --surface: #1c6b54; --water: #0a3639 }
[data-depth=twilight] { --surface: #33408f; --water: #141f4a }
[data-depth=abyss] { --surface: #171c3d; --water: #070b1a }

/* A toast that stays until it's dismissed mustn't cover the keypad. */
.toasts { --toasts-inset: 3rem 0.75rem auto auto }

/* Forced colors have a color for what's disabled, so it needn't fade as well. */
@media (forced-colors: active) {
  button:disabled { opacity: 1 }
}
