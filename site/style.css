@import "stet/look";

@palette { color: #9c1c3a; gray: warm }

:root {
  --radius: 8px;
  --font-card: "Iowan Old Style", "Palatino Linotype", Palatino, Georgia, "Liberation Serif",
    "Noto Serif Devanagari", "Kohinoor Devanagari", "Nirmala UI", serif;
  --font-heading: var(--font-card);
}

/* The card stocks. Anything that stands for a card takes its colors from one of these. */
.paper-ivory { --paper: #fbf3df; --ink: #43281c; --heading: #9c1c3a; --foil: #b8892f; }
.paper-turmeric { --paper: #f5c542; --ink: #422404; --heading: #8a2508; --foil: #9a5210; }
.paper-henna { --paper: #2f5130; --ink: #f8f2dc; --heading: #f3d37f; --foil: #d5b25c; }
.paper-peacock { --paper: #0c5563; --ink: #f2f6ea; --heading: #f3d37f; --foil: #d5b25c; }
.paper-vermilion { --paper: #961b24; --ink: #fff2df; --heading: #f9dc8f; --foil: #e0b85e; }
.paper-indigo { --paper: #262a5e; --ink: #f3efe4; --heading: #f3d37f; --foil: #d5b25c; }
.paper-rose { --paper: #f7d3d4; --ink: #4b1c29; --heading: #9c1c3a; --foil: #b0703f; }
