.start {
  display: grid;
  grid-template-columns: repeat(auto-fit, minmax(min(24rem, 100%), 1fr));
  align-items: center;
  gap: 2.5rem 3.5rem;
  max-width: 74rem;
  margin: 0 auto;
  padding: clamp(1.5rem, 4vw, 2.75rem) clamp(1rem, 3vw, 2rem);
}

.pitch { display: grid; gap: 1rem }
.pitch h1 { font-size: clamp(2.2rem, 4.6vw, 3.5rem); line-height: 1.04 }
.standfirst { margin: 0; color: var(--muted-foreground); font-size: 1.1rem; line-height: 1.5 }

.earlier, .examples { grid-column: 1 / -1 }
h2 { margin-bottom: 0.75rem; font-size: 1.3rem }
.earlier a { font-weight: 600 }

.examples > div { display: grid; grid-template-columns: repeat(auto-fit, minmax(min(17rem, 100%), 1fr)); gap: 1rem }

.examples button { display: grid; align-content: start; justify-content: start; gap: 0.4rem; text-align: left; transition: translate 0.15s, box-shadow 0.15s }
.examples button:hover { translate: 0 -2px; box-shadow: 0 8px 20px -10px #0005 }

del { color: inherit; font: 700 1.25rem/1.2 var(--font-heading); text-decoration: line-through 2px color-mix(in srgb, var(--bad) 70%, transparent) }
ins { color: var(--bad); font: italic 1.1rem var(--font-heading); text-decoration: none }
