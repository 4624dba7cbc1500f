import ./messages

// A field that turns down a number outside its limits, and says what they are.
pub view WholeNumber(
  name: Str,
  number: Int,
  least: Int,
  most: Int,
  hides_label: Bool = false,
  on.change: Int,
  ...label,
) {
  fn offer(typed: F64) {
    if typed == typed.round() and F64(least) <= typed <= F64(most) {
      on.change(typed.to_int_clamped(least, most))
    } else {
      limits = "from {least.with_commas()} to {most.with_commas()}"
      messages.show("{name} has to be a whole number {limits}.", kind: :warning)
    }
  }

  <label ...>
    <span class.sr-only={hides_label}>{name}</span>
    <input type="number" min={least} max={most} value={F64(number)} on.change={offer(value)}/>
  </label>
}
