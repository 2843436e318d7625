// A field for a sum of money, which is shown with commas and can be typed as "1.2m" or "350k".
import widgets/toasts
import ../rules/reading { read_shillings }

// Anything that isn't an amount in range is turned down, and the field goes back to `amount`.
pub view ShillingsField(label: Str, amount: Int, least: Int = 0, most: Int, on.set: Int) {
  fn read(typed: Str) {
    if read_shillings(typed) is some(number) and least <= number <= most { return on.set(number) }
    toasts.show(
      "“{typed}” wasn't taken. Type whole shillings from {least.with_commas()} to {most.with_commas()}.",
      kind: :warning,
    )
  }

  <input
    class="shillings"
    inputmode="decimal"
    autocomplete="off"
    aria-label={label}
    value={amount.with_commas()}
    on.change={read(value)}
  />
}
