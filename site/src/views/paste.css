.paste { max-width: none }

textarea {
  field-sizing: fixed;
  height: 10rem;
  font: 0.875rem/1.6 ui-monospace, "DejaVu Sans Mono", monospace;
  tab-size: 14;
  white-space: pre;
}

textarea::placeholder { font-style: italic; opacity: 0.65 }

.reading { min-height: 2.5rem; max-height: 9rem; overflow: auto; font-size: 0.875rem }
.reading p { margin: 0 0 0.2rem }
