@import "stet/look";

@palette { color: #1f5a96; gray: warm; buttons: ink }

/* Newsprint and ink. Green, red and amber are kept for verdicts, and blue for a claim's subject. */
:root {
  --font-heading: "Iowan Old Style", "Palatino Linotype", Georgia, "Liberation Serif", serif;
  --radius: 6px;
  --desk: light-dark(#f5f2ea, #171614);
  --paper: light-dark(#fff, #22201d);
  --subject: light-dark(#1f5a96, #82b4ec);
  --good: light-dark(#1b6e42, #6fd19b);
  --bad: light-dark(#b42a20, #ff9186);
  --doubt: light-dark(#8a5a00, #efbd5c);
}

html, body { background: var(--desk) }

:is(.numbers, .exhibit) tr { --row-background: var(--paper) }
:is(.numbers, .exhibit) thead th { background: var(--paper) }

h1, h2, h3 { font-family: var(--font-heading); letter-spacing: -0.01em; margin: 0 }

.masthead {
  display: flex;
  flex-wrap: wrap;
  align-items: center;
  gap: 0.25rem 2rem;
  min-height: 3.5rem;
  padding: 0 clamp(1rem, 3vw, 2rem);
  border-bottom: 3px double var(--foreground);
}

.masthead .brand {
  display: flex;
  align-items: center;
  gap: 0.5rem;
  padding-block: 0.6rem;
  color: inherit;
  font: 700 1.25rem var(--font-heading);
  text-decoration: none;
}

.masthead [role=tablist] { align-self: stretch; margin: 0; border: 0; box-shadow: none }
.masthead [role=tab] { height: auto; font-size: 0.95rem }
.tally { margin: 0 0 0 auto; color: var(--muted-foreground) }

[role=tabpanel] { margin: 0; padding: 0 }

@media (max-width: 46rem) {
  .tally { display: none }
}

@media print {
  html, body { background: none }
  .masthead { display: none }
}

.notice { max-width: 40rem; margin: 1rem auto 0 }

.sheet {
  padding: clamp(1rem, 2vw, 1.5rem);
  border: 1px solid var(--border);
  border-radius: var(--radius);
  background: var(--paper);
  box-shadow: 0 1px 2px #0000000d;
}

.kicker {
  margin: 0;
  color: var(--muted-foreground);
  font: 700 0.75rem var(--font-sans);
  letter-spacing: 0.09em;
  text-transform: uppercase;
}

dialog h2 { margin-bottom: 0.9rem; font-size: 1.3rem }
dialog.roomy { width: min(44rem, 94vw); max-width: none }

/* A verdict's class colors whatever is drawn inside it. */
.good { --tone: var(--good) }
.bad { --tone: var(--bad) }
.doubt { --tone: var(--doubt) }

/* The frame round a brief, for both the reporter and the desk. */
.handover {
  display: grid;
  grid-template-columns: minmax(0, 1fr);
  gap: 1rem;
  max-width: 72rem;
  margin: 0 auto;
  padding: 1.25rem clamp(0.5rem, 3vw, 2rem) 4rem;
}

.tools { display: flex; flex-wrap: wrap; align-items: center; gap: 0.5rem }
.tools p { flex: 1 1 16rem; margin: 0 }
.lacking { color: var(--doubt); font-weight: 600 }

@media print {
  .handover { display: block; padding: 0 }
  .tools { display: none }
}
