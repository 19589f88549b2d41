// Recognizes a claim that's typed in the page's own wording.
