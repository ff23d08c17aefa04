@import "stet/look";

@palette { color: #f0b35b; gray: warm }

:root {
  --font-sans: "Iowan Old Style", "Palatino Linotype", Palatino, Georgia, "Liberation Serif", serif;
  --font-heading: var(--font-sans);
  --font-size: 17px;
  --radius: 8px;
  --night: #06070c;
  --candle: #f0b35b;
  --water: #9fd8f2;
  --spill: #f5806f;

  /* The room that the attic leaves for the top bar: its height, and the width of each of its ends. */
  --bar-height: 3.4rem;
  --bar-end: 19rem;
}

/* The top buttons have no words here. */
@media (width < 1000px) {
  :root { --bar-end: 8rem }
}

/* A swipe that has nowhere to scroll would otherwise reload the page or go Back, and lose the night. */
html:has(.night) { overscroll-behavior: none }

h1, h2 { font-weight: 400; letter-spacing: 0 }
button.primary { background: var(--candle); color: #24160a; font-weight: 700 }
button.wooden { border: 1px solid #4a3a26; background: #1c160f; line-height: 1.15; touch-action: manipulation }

/* Each vessel keeps its color wherever its notes are drawn. */
.voice-cup { --voice: #f5a9c4 }
.voice-jar { --voice: #8fe3c0 }
.voice-pot { --voice: #f59a56 }
.voice-crock { --voice: #ecd98a }
.voice-pail { --voice: #92b8f5 }
.voice-floor { --voice: #f0614f }
