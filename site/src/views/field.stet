// A text field whose value is saved at every key. If it were saved as the field is left, the
// verdicts would move under the very click that left it.

// `saved` may be a tidied form of what's typed, such as 1,200 for 1200, so it shows only afterward.
pub view Field(saved: Str, on.typed: Text, ...input) {
  var draft: Text? = none

  <input
    value={@draft else saved}
    on.input={
      @draft = value
      on.typed(value)
    }
    on.blur={@draft = none}
    ...
  />
}
