@import "stet/look";
@import "./styles/map.css";
@import "./styles/crew.css";
@import "./styles/fixtures.css";
@import "./styles/panels.css";
@import "./styles/ratings.css";
@import "./styles/shift_picker.css";
@import "./styles/result.css";
@import "./styles/help.css";
@import "./styles/made.css";
@import "./styles/editor.css";
@import "./styles/layout.css";

@palette { color: #ffb938; gray: cool }

:root {
  --night: #0c0f18;
  --panel: #141926;
  --line: #283044;
  --ink: #1a2233;
  --chalk: #e9eef7;
  --faint: #9aa7bf;
  --alarm: #ff5d5d;
  --good: #6fe0a0;
  --dust: #d9a05b;
  --gold: #ffc94d;
  --radius: 10px;
  background: var(--night);
}

/* Interlocks color their doors with --wire. */
.wired-amber { --wire: #ffb938 }
.wired-cyan { --wire: #35d0f0 }
.wired-pink { --wire: #ff7ac2 }
.wired-unwired { --wire: #c3ccdb }

/* A post and the person who works there share a --job color. */
.at-greenhouse { --job: #3fbf6f }
.at-galley { --job: #ff9a3c }
.at-lab { --job: #a98bff }
.at-medbay { --job: #ff94b4 }
.at-observatory { --job: #6f9dff }
.at-radio_room { --job: #2cc4bb }
.at-workshop { --job: #e8574a }
.at-landing_pad { --job: #dd6cf0 }
.at-solar_field { --job: #f7d93e }

@media (prefers-reduced-motion: reduce) {
  .app * { animation: none !important; transition: none !important }
}
