import ../rules/inches

// A field for a measurement. One that can't be used is turned down, with the reason. One that
// `is_optional` can be cleared.
pub view LengthField(
  label: Str,
  name: Str,
  length: Size?,
  least: Int = 0,
  most: Int,
  is_optional: Bool = false,
  on.measure: Int,
  on.clear,
) {
  var problem: Text? = none

  task forget_problem {
    restart on length

    @problem = none
  }

  fn enter(text: Str) {
    @problem = none
    match inches.read(text) {
      none if is_optional and text.is_blank() => on.clear()
      none => @problem = `Try 126, 126 1/2 or 10' 6".`
      some(entered) if least <= entered <= most => on.measure(entered)
      some(_) => @problem = "Use {inches.show(least)} to {inches.show(most)}."
    }
  }

  <label>
    {label}
    <span class="input">
      <input
        aria-label={name}
        autocomplete="off"
        placeholder={if is_optional { "Not measured" } else { none }}
        value={length.map(inches.typed) else ""}
        on.change={enter(value)}
      />
      <span class="muted">"in"</span>
    </span>
    if @problem is some(problem) { <small class="danger" role="alert">{problem}</small> }
  </label>
}
