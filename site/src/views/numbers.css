.numbers { max-height: 27.5rem; background: var(--paper) }
.numbers :global(td) { height: 2.1rem; padding-block: 0; font-variant-numeric: tabular-nums }
.numbers :global(td:has(input)) { padding: 0 }

input {
  width: auto;
  min-width: 100%;
  height: 2.1rem;
  min-height: 0;
  border: 0;
  border-radius: 0;
  outline-offset: -2px;
  background: none;
  box-shadow: none;
  text-align: right;
}

input:hover { background-color: color-mix(in srgb, var(--foreground) 5%, transparent) }
input::placeholder { font-style: italic }

.missing {
  background-image: repeating-linear-gradient(-45deg, transparent 0 5px, color-mix(in srgb, var(--doubt) 16%, transparent) 5px 7px);
}

.missing, .missing::placeholder { color: var(--doubt); font-style: italic }

.used { background-color: color-mix(in srgb, var(--subject) 13%, transparent); font-weight: 600 }
.against { background-color: color-mix(in srgb, var(--bad) 13%, transparent); color: var(--bad) }
