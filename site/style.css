@import "stet/look";

@palette { color: #0f6f78; gray: cool }

:root {
  --font-size: 14px;
  --bar: #12263f;

  /* Red is kept for what has to be put right, and each level has a color of its own. */
  --trouble: #c8202f;
  --trouble-wash: #fde3e4;
  --good: #177245;
  --level-a: #0f6f78;
  --level-b: #9a5600;
  --level-c: #6d35c4;
  --page: #f2f5f8;
  --panel: #fff;
  --load: #c3d0dd;
  --tint-lightness: 93%;
  --ink-lightness: 33%;
}

@media screen and (prefers-color-scheme: dark) {
  :root {
    --trouble: #ff7b82;
    --trouble-wash: #4a1a20;
    --good: #5fd39a;
    --level-a: #5ed3d8;
    --level-b: #f5b84f;
    --level-c: #c3a3ff;
    --page: #0c1117;
    --panel: #151c25;
    --load: #3a4b60;
    --tint-lightness: 33%;
    --ink-lightness: 93%;
  }
}

body { background: var(--page) }

[data-level="a"] { --level: var(--level-a) }
[data-level="b"] { --level: var(--level-b) }
[data-level="c"] { --level: var(--level-c) }

/* A duty is tinted by the place where it ends, and the depot is gray. */
[data-place] {
  --tint: oklch(var(--tint-lightness) var(--chroma) var(--hue));
  --ink: oklch(var(--ink-lightness) var(--chroma) var(--hue));
  --chroma: 0.055;
}

[data-place="0"] { --hue: 250; --chroma: 0.012 }
[data-place="1"] { --hue: 90 }
[data-place="2"] { --hue: 150 }
[data-place="3"] { --hue: 240 }
[data-place="4"] { --hue: 310 }
[data-place="5"] { --hue: 195 }
[data-place="6"] { --hue: 55 }
[data-place="7"] { --hue: 275 }

.level-badge {
  display: inline-grid;
  flex: none;
  place-items: center;
  width: 17px;
  height: 17px;
  border-radius: 50%;
  background: var(--level);
  color: var(--panel);
  font-size: 10.5px;
  font-weight: 700;
  line-height: 1;
  print-color-adjust: exact;
}

.panel {
  min-width: 0;
  border: 1px solid var(--border);
  border-radius: 12px;
  background: var(--panel);
}

/* The screens other than the roster. */
.screen { display: grid; grid-template-columns: minmax(0, 1fr); gap: 14px; max-width: 1120px; margin-inline: auto; padding: 20px }
.screen table { --row-background: var(--panel); --background: var(--panel) }
.screen > header { display: flex; flex-wrap: wrap; align-items: start; justify-content: space-between; gap: 10px 24px }
.screen hgroup { flex: 1 1 20rem }
.screen > header h2 { margin: 0; font-size: 19px }
.screen > header p { margin: 2px 0 0; color: var(--muted-foreground) }

.pair { display: grid; grid-template-columns: repeat(2, minmax(0, 1fr)); gap: 12px }
.code-chip { padding: 4px 8px; border-radius: 5px; background: var(--tint); color: var(--ink) }
