@import "stet/look";
@import "./styles/map.css";
@import "./styles/crew.css";
@import "./styles/fixtures.css";
@import "./styles/panels.css";
@import "./styles/ratings.css";

@palette { color: #ffb938; gray: cool }

:root {
  --night: #0c0f18;
  --panel: #141926;
  --line: #283044;
  --ink: #1a2233;
  --chalk: #e9eef7;
  --faint: #9aa7bf;
  --alarm: #ff5d5d;
  --good: #6fe0a0;
  --dust: #d9a05b;
  --air: #8fd8ff;
  --radius: 10px;
  background: var(--night);
}

/* Interlocks color their doors with --wire. */
.wired-amber { --wire: #ffb938 }
.wired-cyan { --wire: #35d0f0 }
.wired-pink { --wire: #ff7ac2 }
.wired-lime { --wire: #b4e645 }
.wired-violet { --wire: #b79bff }
.wired-unwired { --wire: #c3ccdb }

/* A post and the person who works there share a --job color. */
.at-greenhouse { --job: #3fbf6f }
.at-galley { --job: #ff9a3c }
.at-lab { --job: #a98bff }
.at-medbay { --job: #ff94b4 }
.at-observatory { --job: #6f9dff }
.at-radio_room { --job: #2cc4bb }
.at-workshop { --job: #e8574a }
.at-landing_pad { --job: #dd6cf0 }
.at-solar_field { --job: #f7d93e }

.app {
  display: grid;
  grid-template: auto minmax(0, 1fr) / minmax(0, 1fr);
  height: 100dvh;
  min-height: 36rem;
  background: var(--night);
  color: var(--chalk);
}

.top {
  display: flex;
  align-items: center;
  gap: 1rem;
  padding: 0.6rem 1.25rem;
}

.top h1 {
  margin: 0;
  font-size: 1.15rem;
  white-space: nowrap;
}

.layout {
  display: grid;
  grid-template:
    "briefing stage" auto
    "readouts stage" minmax(0, 1fr)
    "readouts message" auto
    / 20.5rem minmax(0, 1fr);
  border-top: 1px solid var(--line);
}

.briefing { grid-area: briefing }
.readouts { grid-area: readouts }
.stage, .result { grid-area: stage }
.message-bar { grid-area: message }

@media (prefers-reduced-motion: reduce) {
  .app * { animation: none !important; transition: none !important }
}
