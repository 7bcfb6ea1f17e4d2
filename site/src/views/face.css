/* Everything on a card is measured by the card's width, so it's the same at any size. Nothing here
   may hyphenate, clip or change the case of a name, and long wording makes the card taller. */
.face { container-type: inline-size; display: grid; print-color-adjust: exact; }

.sheet {
  position: relative;
  display: grid;
  grid-template: auto 1fr auto / minmax(0, 1fr);
  min-height: 140cqw;
  border-radius: 1cqw;
  background: radial-gradient(circle at 50% 40%, #ffffff1c, transparent 70%), var(--paper);
  color: var(--ink);
  font-family: var(--font-card);
  font-size: 4.5cqw;
  line-height: 1.35;
  text-align: center;
  box-shadow: 0 1px 2px #0003, 0 10px 24px -12px #0008;
}

.sheet::before {
  content: "";
  position: absolute;
  inset: 3.5cqw;
  border: 1.1cqw double var(--foil);
}

.toran { position: relative; width: 100%; }
.marigold { fill: #ee7a12; stroke: #c2510a; stroke-width: 0.6; stroke-dasharray: 0.7; }
.marigold.pale { fill: #ffc531; stroke: #dd9207; }
.leaf { fill: #6a9a3a; }

.rangoli { width: 100%; margin-bottom: 4.6cqw; fill: none; stroke: var(--foil); stroke-width: 0.6; }
.petal { fill: var(--foil); fill-opacity: 0.2; }
.solid { fill: var(--foil); stroke: none; }

.lines { align-self: center; padding: 2cqw 9cqw 4cqw; }
.lines p { margin: 0; white-space: pre-wrap; overflow-wrap: break-word; hyphens: none; text-wrap-style: balance; }

.lines .line-title, .lines .line-couple { color: var(--heading); font-size: 2.3em; line-height: 1.25; }
.lines .line-title::after { content: "— ◆ —"; display: block; margin: 0.5em 0 1em; color: var(--foil); font-size: 0.3em; }
.lines .line-date, .lines .line-host { font-weight: 700; }
.lines .line-venue, .lines .line-note, .lines .line-caption { margin-top: 1em; }
.lines .line-invocation { margin-bottom: 0.7em; }
.lines .line-invocation, .lines .line-caption { color: var(--heading); }
.lines .line-family, .lines .line-relation, .lines .line-closing, .lines .line-note { font-size: 0.92em; }
.lines .line-closing { margin-top: 0.7em; }
.lines:lang(en) :is(.line-note, .line-request, .line-caption, .line-closing) { font-style: italic; }

/* The main card has more to say, and its events are small beside the couple's names. */
.lines:has(.line-couple) { font-size: 0.8em; }
.lines:has(.line-couple) .line-title { margin-top: 0.7em; font-size: 1.3em; }
.lines:has(.line-couple) .line-title::after { content: none; }
.lines:has(.line-couple) :is(.line-venue, .line-caption) { margin-top: 0.15em; }
