@import "stet/look";

@palette { color: #4a7fc1; gray: cool; buttons: ink }

:root {
  --font-size: 14px;
  --attackers: #ff9254;
  --defenders: #4fc3ff;
  --both: #c9a6ff;
  --contact: #ffe55c;
  --chokepoint: #ff6b9a;
  --objective: #7cf0b2;
  --sight: #c4f542;
  --ground: #0c121b;
  --panel: #131b27;
  --raised: #1b2635;
  --line: #2a384c;
  --quiet: #98a9c0;
  --ink: #eef3fa;

  /* The page is always dark, and the look's own surfaces follow the board's blue. */
  --background: var(--panel);
  --card: var(--panel);
  --popover: var(--raised);
  --muted: var(--raised);
  --secondary: color-mix(in srgb, var(--raised), var(--line));
  --accent: var(--line);
}

/* Anything that belongs to a team takes its color from --team. */
.attackers { --team: var(--attackers) }
.defenders { --team: var(--defenders) }
.both { --team: var(--both) }
.lane-1 { --team: #7cf0b2 }
.lane-2 { --team: #f7a8e0 }
.lane-3 { --team: #f3d98b }
.lane-4 { --team: #9fb0ff }
.lane-5 { --team: #b9e769 }

.app {
  display: grid;
  grid-template: auto minmax(0, 1fr) / minmax(0, 1fr) auto;
  height: 100dvh;
  background: var(--panel);
  color: var(--ink);
  font-variant-numeric: tabular-nums;
}

.workbench { display: flex; flex-direction: column; min-width: 0 }
.board-holder { display: flex; flex: 1; flex-direction: column; min-height: 0 }

/* These are shared by the panels. */
.caption { margin: 4px 0; color: var(--quiet); font-size: 13px; font-weight: 600; letter-spacing: 0 }
.note { margin: 0; color: var(--quiet); font-size: 13px }
.rows { margin: 4px -8px 0; padding: 0; list-style: none }
.grows { flex: 1; min-width: 0 }

.finding {
  display: flex;
  align-items: center;
  gap: 10px;
  width: 100%;
  padding: 6px 8px;
  border-radius: 6px;
  text-align: start;
}

button.finding:hover { background: #ffffff14; cursor: pointer }
.finding b { white-space: nowrap }

/* On a phone the report goes below the board, which stays in sight as the page scrolls. */
@media (width < 860px) {
  .app { display: block; height: auto; min-height: 100dvh }
  .workbench { display: contents }
  .board-holder { position: sticky; top: 0; z-index: 2; height: min(80vw, 55dvh) }
}
