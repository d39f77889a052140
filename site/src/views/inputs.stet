// The editors' fields. Each reports a value when it's left or Enter is pressed. One that's given
// something it can't take says why, and goes back to what it held.
import icons { Icon }
import widgets/toasts
import ../numbers { bare_percent, bare_pounds }
import ../rules/money { Amount, Percentage, Pounds, Rate, max_amount }
import ../rules/names { Name, max_name_characters }
import ../rules/risk { Chance }
import ../typed_numbers { NumberKind }

pub fn refuse(reason: Str) { toasts.show(reason, kind: :error) }

// It's also wide enough for `widest`, so that it can keep still as its amount changes.
pub view MoneyField(
  label: Str,
  amount: Amount,
  most: Pounds = max_amount,
  widest: Amount = 0,
  on.set: Pounds,
) {
  <NumberField
    label={label}
    kind={:money(most)}
    text={bare_pounds(amount)}
    widest={bare_pounds(widest)}
    on.set={on.set(Pounds.units(value))}
  />
}

pub view RateField(label: Str, rate: Rate, on.set: Rate) {
  <NumberField
    label={label}
    kind={:rate}
    text={bare_percent(rate)}
    on.set={on.set(Percentage.units(value))}
  />
}

pub view CountField(label: Str, count: Int, least: Int = 1, most: Int, on.set: Int) {
  <NumberField
    label={label}
    kind={:count(least, most)}
    text={count.with_commas()}
    on.set={on.set(value)}
  />
}

pub view OptionalMoneyField(label: Str, amount: Amount?, on.set: Amount?) {
  <NumberField
    label={label}
    kind={:money(max_amount)}
    text={amount.map(it => bare_pounds(it)) else ""}
    is_optional
    on.set={on.set(Pounds.units(value))}
    on.clear={on.set(none)}
  />
}

pub view OptionalChanceField(label: Str, chance: Chance?, on.set: Chance?) {
  <NumberField
    label={label}
    kind={:chance}
    text={chance.map(it => "{it}") else ""}
    is_optional
    on.set={on.set(value)}
    on.clear={on.set(none)}
  />
}

// The fields above only give its number a type. An optional one is cleared by emptying it.
view NumberField(
  label: Str,
  kind: NumberKind,
  text: Text,
  widest: Str = "",
  is_optional: Bool = false,
  on.set: Int,
  on.clear,
) {
  fn enter(typed: Str) {
    if is_optional and typed.is_blank() { return on.clear() }
    if kind.read(typed) is some(number) { return on.set(number) }
    refuse("{label} has to be {if is_optional { "blank, or " } else { "" }}{kind.describe()}.")
  }

  measure = kind.measure()

  <span class="input number-field" class.money={measure == :money}>
    {measure.prefix}
    <input
      inputmode="decimal"
      autocomplete="off"
      aria-label={label}
      style.min-width="{max(width_of(text), width_of(widest)) + 0.25}ch"
      value={text}
      on.change={enter(value)}
    />
    {measure.suffix}
  </span>
}

// In digits. A comma or a point is about half as wide as one.
fn width_of(number: Str) -> F64 {
  F64(number.size + number.bytes.count(byte => byte.is_digit())) / 2.0
}

pub view NameField(label: Str, name: Text, on.set: Name, ...input) {
  fn enter(typed: Str) {
    if Name.of(typed.trim()) is some(new_name) and not new_name.is_empty() {
      return on.set(new_name)
    }

    refuse("{label} has to have from 1 to {max_name_characters} characters.")
  }

  <input
    class="name-field"
    maxlength={max_name_characters}
    autocomplete="off"
    aria-label={label}
    value={name}
    on.change={enter(value)}
    ...
  />
}

pub view RemoveButton(what: Str, ...button) {
  <button class="ghost icon small" aria-label="Remove {what}" ...><Icon name={icons.x}/></button>
}

pub view AddButton(label: Str, ...button) {
  <button class="ghost small add" ...><Icon name={icons.plus}/>{label}</button>
}
