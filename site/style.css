@import "stet/look";
@import "./styles/frame.css";
@import "./styles/cutaway.css";
@import "./styles/panels.css";
@import "./styles/planner.css";
@import "./styles/sheets.css";

@palette { color: #4fd1b5; gray: cool }

:root {
  --ink: #0d121b;
  --panel: #141b27;
  --raised: #1c2534;
  --line: #2a3548;
  --soft: #9dabc2;
  --good: #5fdcb0;
  --slow: #ffc247;
  --off: #ff7b7b;
  --font-size: 14px;
}

/* The look's own surfaces are brought in line with the drawing's. */
@media screen {
  :root, .app {
    --background: var(--ink);
    --card: var(--panel);
    --popover: var(--raised);
    --secondary: #2a3548;
    --accent: #2a3548;
    --border: var(--line);
  }
}

/* Each kind of part and cable has one color, in the drawing and in every list. */
[data-role] { --tint: #9dabc2 }
[data-role=processor] { --tint: #d5dce8 }
[data-role=cooler] { --tint: #7cd6e8 }
[data-role=memory] { --tint: #b3dd7a }
[data-role=card] { --tint: #b3a1ff }
[data-role=drive] { --tint: #7ab4ff }

[data-kind=main_plug], [data-kind=processor_plug] { --wire: #c9bfa8 }
[data-kind=card_plug], [data-kind=dense_plug] { --wire: #f59a5b }
[data-kind=drive_plug] { --wire: #ee92cf }
[data-kind=sata] { --wire: #7ab4ff }
[data-kind=fan] { --wire: #7cd6e8 }

[data-tone] { --tone: var(--soft) }
[data-tone=good] { --tone: var(--good) }
[data-tone=slow] { --tone: var(--slow) }
[data-tone=off] { --tone: var(--off) }
