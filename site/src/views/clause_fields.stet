// The fields of each kind of term.
import ../desk
import ../numbers { pounds }
import ../rules/deal { Charge, Clause, Fee, Guarantee, Recovery }
import ./inputs { MoneyField, NameField, RateField }
import ../rules/money { max_ticket_amount }
import ./scale_fields { ScaleFields }

pub view ClauseFields(clause: Clause, on.set: Clause) {
  match clause {
    :fee(fee) => <FeeFields fee={fee} on.set={on.set(:fee(value))}/>
    :guarantee(guarantee) => <GuaranteeFields
      guarantee={guarantee}
      on.set={on.set(:guarantee(value))}
    />
    :recovery(recovery) => <RecoveryFields recovery={recovery} on.set={on.set(:recovery(value))}/>
    :percentage(scale) => <ScaleFields scale={scale} on.set={on.set(:percentage(value))}/>
  }
}

// `usual` is what a fee starts at when it's switched to that basis.
table Basis | label: Str       | usual: Charge {
  takings   | "of the takings" | :of_takings(3)
  remainder | "of what’s left" | :of_remainder(3)
  ticket    | "on each ticket" | :per_ticket(0.25)
  flat      | "for the run"    | :flat(100)
}

table basis_of(charge: Charge) -> Basis {
  :of_takings(_)   => :takings
  :of_remainder(_) => :remainder
  :per_ticket(_)   => :ticket
  :flat(_)         => :flat
}

// A rate carries over between the two bases that have one.
fn on_basis(charge: Charge, basis: Basis) -> Charge {
  match charge {
    :of_takings(rate) if basis == :remainder => :of_remainder(rate)
    :of_remainder(rate) if basis == :takings => :of_takings(rate)
    else => basis.usual
  }
}

view FeeFields(fee: Fee, on.set: Fee) {
  fn charge(new_charge: Charge) { on.set(Fee { ..fee, charge: new_charge }) }

  <div class="fee-fields">
    <NameField
      label="Name of {fee.name}"
      name={fee.name}
      on.set={on.set(Fee { ..fee, name: value })}
    />
    match fee.charge {
      :of_takings(rate) => <RateField
        label={fee.name}
        rate={rate}
        on.set={charge(:of_takings(value))}
      />
      :of_remainder(rate) => <RateField
        label={fee.name}
        rate={rate}
        on.set={charge(:of_remainder(value))}
      />
      :per_ticket(amount) => <MoneyField
        label={fee.name}
        amount={amount}
        most={max_ticket_amount}
        on.set={charge(:per_ticket(value))}
      />
      :flat(amount) => <MoneyField label={fee.name} amount={amount} on.set={charge(:flat(value))}/>
    }
    <select
      aria-label="Basis of {fee.name}"
      value={basis_of(fee.charge)}
      on.change={charge(on_basis(fee.charge, value))}
    >
      for basis in Basis.all { <option value={basis.name}>{basis.label}</option> }
    </select>
  </div>
}

view GuaranteeFields(guarantee: Guarantee, on.set: Guarantee) {
  <div class="sentence">
    "The venue gets at least"
    <MoneyField
      label="Guaranteed minimum"
      amount={guarantee.amount}
      on.set={on.set(Guarantee { ..guarantee, amount: value })}
    />
  </div>
  <label>
    <input
      type="checkbox"
      checked={not guarantee.is_on_top}
      on.change={on.set(Guarantee { ..guarantee, is_on_top: not checked })}
    />
    "Counts towards the percentage"
  </label>
}

view RecoveryFields(recovery: Recovery, on.set: Recovery) {
  cost = desk.run.cost(recovery.cost) else return

  <div class="sentence">
    <span>"The {cost.side.name}’s {pounds(cost.amount)}"</span>
    <label>
      <input
        type="checkbox"
        aria-label="Cap {cost.name}"
        checked={recovery.cap is not none}
        on.change={on.set(Recovery { ..recovery, cap: if checked { cost.amount } else { none } })}
      />
      "Cap"
    </label>
    if recovery.cap is some(cap) {
      <MoneyField
        label="The cap on {cost.name}"
        amount={cap}
        on.set={on.set(Recovery { ..recovery, cap: value })}
      />
    }
  </div>
}
