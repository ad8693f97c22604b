// A labeled field that keeps whatever is typed, and says what's wrong with it. The children go
// beside the field.
pub view Field(
  id: HtmlName,
  label: Str,
  typed: Text,
  problem: Text?,
  on.type: Text,
  children: view(),
  ...input,
) {
  <div class="field">
    <label for={id}>{label}</label>
    <input
      id={id}
      autocomplete="off"
      aria-invalid={if problem is none { "false" } else { "true" }}
      aria-describedby="{id}-problem"
      value={typed}
      on.input={on.type(value)}
      ...
    />
    children()
    <small id="{id}-problem" class="problem danger" aria-live="polite">{problem else ""}</small>
  </div>
}
