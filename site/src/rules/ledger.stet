// What one term pays. The takings start in a pot, each term pays out of it, and the company gets
// the rest. Fees and the guarantee are due even from an empty pot, which is how a debt arises.
import ./deal { Charge, Clause, Guarantee, Recovery }
import ./money { Pounds, percent_of }
import ./run { Cost, Sales, Side }

// `rent` is the greater of the guarantee and the percentage: whichever comes second only tops it
// up. `venue_extras` is the rest of what the venue gets.
pub type Account = fees | rent | venue_extras | company_costs

pub data Payment { account: Account, amount: Pounds }

// Where the takings are, partway through a settlement or at its end.
pub data Ledger {
  pot: Pounds,
  fees: Pounds = 0,
  rent: Pounds = 0,
  venue_extras: Pounds = 0,
  company_costs: Pounds = 0,
}

pub fn Ledger.venue(self) -> Pounds { @rent + @venue_extras }

// It's negative if the company owes money.
pub fn Ledger.company(self) -> Pounds { @company_costs + @pot }

pub fn Ledger.paid_to(self, side: Side) -> Pounds {
  match side {
    :company => @company()
    :venue => @venue()
  }
}

// What the company has to find from its own pocket.
pub fn Ledger.debt(self) -> Pounds { max(-@company(), 0) }

// What a percentage is taken from. A guarantee that counts towards it is only an advance.
pub fn Ledger.shareable(self) -> Pounds { max(@pot + @rent, 0) }

pub fn Ledger.payment_for(self, clause: Clause, costs: [Cost], sales: Sales) -> Payment {
  claim result.amount >= 0

  // A recovery or a percentage never takes more than is in the pot. It can still leave too little
  // for a fee or a guarantee below it, which the company then owes.
  claim if @rent >= 0 and clause is :recovery(_) | :percentage(_) { result.amount <= max(@pot, 0) }

  match clause {
    :fee(fee) => Payment { account: :fees, amount: @fee_due(fee.charge, sales) }
    :guarantee(guarantee) => @guarantee_due(guarantee)
    :recovery(recovery) => @recovery_due(recovery, costs)
    :percentage(scale) => @top_up_rent(scale.share_of(@shareable()))
  }
}

fn Ledger.fee_due(self, charge: Charge, sales: Sales) -> Pounds {
  match charge {
    :of_takings(rate) => percent_of(sales.takings, rate)
    :of_remainder(rate) => percent_of(max(@pot, 0), rate)
    :per_ticket(amount) => amount * sales.tickets
    :flat(amount) => amount
  }
}

fn Ledger.guarantee_due(self, guarantee: Guarantee) -> Payment {
  if guarantee.is_on_top {
    return Payment { account: :venue_extras, amount: guarantee.amount }
  }

  @top_up_rent(guarantee.amount)
}

fn Ledger.top_up_rent(self, target: Pounds) -> Payment {
  Payment { account: :rent, amount: max(target - @rent, 0) }
}

fn Ledger.recovery_due(self, recovery: Recovery, costs: [Cost]) -> Payment {
  cost = costs.first_where(cost => cost.id == recovery.cost)
    else return Payment { account: :company_costs, amount: 0 }
  Payment {
    account: if cost.side == :venue { :venue_extras } else { :company_costs },
    amount: min(min(cost.amount, recovery.cap else cost.amount), max(@pot, 0)),
  }
}

pub fn Ledger.after(self, payment: Payment) -> Ledger {
  var next = Ledger { ..self, pot: @pot - payment.amount }
  match payment.account {
    :fees => next.fees += payment.amount
    :rent => next.rent += payment.amount
    :venue_extras => next.venue_extras += payment.amount
    :company_costs => next.company_costs += payment.amount
  }

  next
}
