// Refuses the kinds of claim that the page doesn't test, and that have the keywords of one it does.
