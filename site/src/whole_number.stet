import widgets/toasts

// A field that turns down a number outside its limits, and says what they are.
pub view WholeNumber(label: Str, number: Int, least: Int, most: Int, on.change: Int) {
  fn offer(typed: F64) {
    if typed == typed.round() and F64(least) <= typed <= F64(most) {
      on.change(typed.to_int_clamped(least, most))
    } else {
      limits = "from {least.with_commas()} to {most.with_commas()}"
      toasts.show("{label} has to be a whole number {limits}.", kind: :warning)
    }
  }

  <input
    type="number"
    aria-label={label}
    min={least}
    max={most}
    step="1"
    value={F64(number)}
    on.change={offer(value)}
  />
}
