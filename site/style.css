@import "stet/look";

@palette { color: #e0218a }

:root {
  --font-heading: "Iowan Old Style", "Palatino Linotype", Palatino, Georgia, serif;
  --radius: 10px;
  --night: #170f2e;
  --panel: #221740;
  --line: #ffffff1f;
  --cream: #fdf1dc;
  --dim: #bcaed6;
  --marigold: #ffc145;
}

@media screen {
  body { background: var(--night); color: var(--cream) }
}

canvas { display: block; width: 100% }

.app { background: linear-gradient(#1d1248, #4a1a63 130px, #7b2559 205px, var(--night) 380px) }

.masthead { display: flex; align-items: center; gap: 8px; padding: 10px 20px 4px }
.masthead h1 { margin: 0 auto 0 0; font-size: 1.75rem; font-style: italic; white-space: nowrap }
.masthead small { margin-left: 14px; color: var(--dim); font: 0.9rem var(--font-sans); letter-spacing: 0 }

#sky { height: 165px; cursor: pointer }
