@import "stet/look";

@palette { color: #f0a52b; gray: warm }

:root {
  --font-heading: "Iowan Old Style", "Palatino Linotype", Palatino, Georgia, "Liberation Serif", serif;
  --night: #0b1210;
  --cream: #f7ecd6;
  --faded: #bdb59f;
  --honey: #f6b73c;
}

body { background: var(--night); color: var(--cream); }
h1, h2 { font-family: var(--font-heading); font-weight: 400; letter-spacing: 0; }

/* The woods */

.woods canvas { position: fixed; inset: 0; width: 100%; height: 100%; }

.title {
  position: fixed;
  inset: 5% 0 auto;
  margin: 0;
  font-size: min(10.5vw, 8vh);
  text-align: center;
  text-shadow: 0 2px 24px #000;
}
