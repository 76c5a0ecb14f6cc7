@import "stet/look";

@palette { color: #ffc94d; gray: warm }

:root {
  --font-size: 15px;
  --radius: 8px;
  --serif: "Iowan Old Style", "Palatino Linotype", Georgia, "Liberation Serif", serif;
  --mono: ui-monospace, "SF Mono", Menlo, Consolas, "Liberation Mono", monospace;
  --night: #12100e;
  --panel: #1c1916;
  --well: #28241f;
  --line: #38322b;
  --paper: #f1e7d3;
  --faint: #a99f90;
  --gold: #ffc94d;
  --yes: #86e0a3;
  --no: #ff8b7b;
}

body { background: var(--night); color: var(--paper) }

h1, h2, p { margin: 0 }
h1 { font: italic 500 2rem/1.1 var(--serif); letter-spacing: -0.01em }
h1 em { color: var(--gold) }
h2 { font: 500 1.3rem/1.2 var(--serif); letter-spacing: 0 }

.voice-bell { --voice: #7fe3f0 }
.voice-keys { --voice: #8fb0ff }
.voice-bass { --voice: #c39bff }
.voice-open { --voice: #7fdfa8 }
.voice-hat { --voice: #cfe06f }
.voice-clap { --voice: #ff9ccb }
.voice-snare { --voice: #ffab66 }
.voice-kick { --voice: #ff7566 }

.panel {
  display: flex;
  flex-direction: column;
  gap: 0.75rem;
  min-width: 0;
  padding: 1rem;
  border: 1px solid var(--line);
  border-radius: 14px;
  background: var(--panel);
}

.panel > header { display: flex; flex-wrap: wrap; align-items: baseline; gap: 0.25rem 0.9rem }
.hint { color: var(--faint); font-size: 0.85rem }
