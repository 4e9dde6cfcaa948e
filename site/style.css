@import "stet/look";

@palette { color: #1b6089; gray: cool }

:root {
  --ink: #222b40;
  --cream: #fff6e3;
  --water: #3db8f5;
  --brass: #f2b84b;
  --stopping: #1d7a5f;
  --express: #c23b35;
  --alarm: #e0201b;
  --ghost: #b5179e;
  --paper: #f7eedb;
  --over-par: #b3352c;
  --radius: 10px;
  --font-heading: "Iowan Old Style", "Palatino Linotype", Palatino, Georgia, serif;
}

@media (prefers-color-scheme: dark) {
  :root { --paper: #1a2030; --card: #232b3f; --over-par: #ff9a8a }
}

h1, h2, h3 { font-family: var(--font-heading) }

/* A terrace shares its color with the riders who live there. */
.terrace-0 { --terrace: #58d9b5 }
.terrace-1 { --terrace: #ffcb45 }
.terrace-2 { --terrace: #ff8573 }
.terrace-3 { --terrace: #bfa3ff }
.terrace-4 { --terrace: #f4f7fb }

/* Pointing at a line's card lights up its track in the picture. */
@media (hover: hover) {
  main:has(#card-0:hover) #line-0,
  main:has(#card-1:hover) #line-1,
  main:has(#card-2:hover) #line-2,
  main:has(#card-3:hover) #line-3,
  main:has(#card-4:hover) #line-4,
  main:has(#card-5:hover) #line-5 { --track-edge: #ffe08a }
}
