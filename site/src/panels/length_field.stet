import ../rules/inches

// A field for a measurement. One that can't be used is turned down, with the reason.
pub view LengthField(
  label: Str,
  name: Str,
  length: Size,
  least: Int = 0,
  most: Int,
  on.measure: Int,
) {
  var problem: Text? = none

  task forget_problem {
    restart on length

    @problem = none
  }

  fn enter(text: Str) {
    @problem = none
    match inches.read(text) {
      none => @problem = `Try 126, 126 1/2 or 10' 6".`
      some(entered) if least <= entered <= most => on.measure(entered)
      some(_) => @problem = "Use {inches.show(least)} to {inches.show(most)}."
    }
  }

  <label>
    {label}
    <span class="input">
      <input
        aria-label={name}
        autocomplete="off"
        value={inches.typed(length)}
        on.change={enter(value)}
      />
      <span class="muted">"in"</span>
    </span>
    if @problem is some(problem) { <small class="danger" role="alert">{problem}</small> }
  </label>
}
