@import "stet/look";

@palette { color: #1b6089; gray: warm }

:root {
  --ink: #222b40;
  --cream: #fff6e3;
  --water: #3db8f5;
  --brass: #f2b84b;
  --stopping: #1d7a5f;
  --express: #c23b35;
  --radius: 10px;
  --font-heading: "Iowan Old Style", "Palatino Linotype", Palatino, Georgia, serif;
}

/* A terrace shares its color with the riders who live there. */
.terrace-0 { --terrace: #58d9b5 }
.terrace-1 { --terrace: #ffcb45 }
.terrace-2 { --terrace: #ff8573 }
.terrace-3 { --terrace: #bfa3ff }
.terrace-4 { --terrace: #f4f7fb }

main { height: 100dvh }
