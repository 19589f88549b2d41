.start {
  display: grid;
  grid-template-columns: repeat(auto-fit, minmax(min(24rem, 100%), 1fr));
  align-items: center;
  gap: 2.5rem 3.5rem;
  max-width: 74rem;
  margin: 0 auto;
  padding: clamp(1.5rem, 4vw, 2.75rem) clamp(1rem, 3vw, 2rem);
}

.pitch { display: grid; gap: 1rem }
.pitch h1 { font-size: clamp(2.2rem, 4.6vw, 3.5rem); line-height: 1.04 }
.standfirst { margin: 0; color: var(--muted-foreground); font-size: 1.1rem; line-height: 1.5 }

.earlier { grid-column: 1 / -1 }
.earlier h2 { margin-bottom: 0.75rem; font-size: 1.3rem }
.earlier a { font-weight: 600 }
