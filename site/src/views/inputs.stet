// The editors' fields. Each reports a value when it's left or Enter is pressed. One that's given
// something it can't take says why, and goes back to what it held.
import browser
import icons { Icon }
import widgets/toasts
import ../numbers { Measure, percent, pounds, read_hundredths }
import ../rules/money { Amount, Percentage, Pounds, Rate, max_amount, whole_rate }
import ../rules/names { Name, max_name_characters }
import ../rules/risk { Chance }

pub fn refuse(reason: Str) { toasts.show(reason, kind: :error) }

// Has the field that's being typed in report its value, once the running handler has ended. Stet
// does that before a mouse's `on.pointerdown`, but not before a finger's.
pub fn finish_typing() {
  if document.query_selector("input:focus:not([type=range])") is some(field) { field.blur() }
}

// It's also wide enough for `room_for`, so that it can keep still as its amount changes.
pub view MoneyField(
  label: Str,
  amount: Pounds,
  most: Pounds = max_amount,
  room_for: Pounds = 0,
  on.set: Pounds,
) {
  fn enter(typed: Str) {
    if read_hundredths(typed, :money) is some(pence) and pence <= most.units {
      return on.set(Pounds.units(pence))
    }

    refuse("{label} has to be in pounds and pence, from £0 to {pounds(most)}.")
  }

  <NumberField
    label={label}
    text={pounds(amount).replace("£", "")}
    room_for={pounds(room_for).replace("£", "")}
    measure={:money}
    on.enter={enter(value)}
  />
}

pub view RateField(label: Str, rate: Rate, on.set: Rate) {
  fn enter(typed: Str) {
    if read_hundredths(typed, :rate) is some(units) and units <= whole_rate {
      return on.set(Percentage.units(units))
    }

    refuse("{label} has to be from 0% to 100%, with at most two decimals.")
  }

  <NumberField
    label={label}
    text={percent(rate).replace("%", "")}
    measure={:rate}
    on.enter={enter(value)}
  />
}

pub view CountField(label: Str, count: Int, least: Int = 1, most: Int, on.set: Int) {
  fn enter(typed: Str) {
    if read_hundredths(typed, :count) is some(units)
        and units % 100 == 0
        and least <= units / 100 <= most {
      return on.set(units / 100)
    }

    refuse("{label} has to be a whole number from {least} to {most.with_commas()}.")
  }

  <NumberField label={label} text={count.with_commas()} measure={:count} on.enter={enter(value)}/>
}

// This field and the next are cleared by emptying them.
pub view OptionalMoneyField(label: Str, amount: Amount?, on.set: Amount?) {
  fn enter(typed: Str) {
    if typed.is_blank() { return on.set(none) }
    if read_hundredths(typed, :money) is some(pence) and pence <= max_amount.units {
      return on.set(Pounds.units(pence))
    }

    refuse("{label} has to be blank, or in pounds and pence, from £0 to {pounds(max_amount)}.")
  }

  <NumberField
    label={label}
    text={amount.map(it => pounds(it).replace("£", "")) else ""}
    measure={:money}
    on.enter={enter(value)}
  />
}

pub view OptionalChanceField(label: Str, chance: Chance?, on.set: Chance?) {
  fn enter(typed: Str) {
    if typed.is_blank() { return on.set(none) }
    if read_hundredths(typed, :rate) is some(units) and units % 100 == 0 and units <= whole_rate {
      return on.set(units / 100)
    }

    refuse("{label} has to be blank, or a whole percentage from 0% to 100%.")
  }

  <NumberField
    label={label}
    text={chance.map(it => "{it}") else ""}
    measure={:rate}
    on.enter={enter(value)}
  />
}

// In digits. A comma or a point is about half as wide as one.
fn width_of(number: Str) -> F64 {
  F64(number.size + number.bytes.count(byte => byte.is_digit())) / 2.0
}

view NumberField(label: Str, text: Text, room_for: Str = "", measure: Measure, on.enter: Text) {
  <span class="input number-field" class.money={measure == :money}>
    {measure.prefix}
    <input
      inputmode="decimal"
      autocomplete="off"
      aria-label={label}
      style.min-width="{max(width_of(text), width_of(room_for)) + 0.25}ch"
      value={text}
      on.change={on.enter(value)}
    />
    {measure.suffix}
  </span>
}

pub view NameField(label: Str, name: Text, on.set: Name, ...input) {
  fn enter(typed: Str) {
    if Name.of(typed.trim()) is some(new_name) and not new_name.is_empty() {
      return on.set(new_name)
    }

    refuse("{label} has to have from 1 to {max_name_characters} characters.")
  }

  <input
    class="name-field"
    maxlength={max_name_characters}
    autocomplete="off"
    aria-label={label}
    value={name}
    on.change={enter(value)}
    ...
  />
}

pub view RemoveButton(what: Str, ...button) {
  <button class="ghost icon small" aria-label="Remove {what}" ...><Icon name={icons.x}/></button>
}

pub view AddButton(label: Str, ...button) {
  <button class="ghost small add" ...><Icon name={icons.plus}/>{label}</button>
}
