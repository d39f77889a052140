// What a link carries, and what opening one keeps.
part of plan

// The deals as they stand, which is all that the other side is sent.
pub fn Plan.as_sent(self) -> Plan {
  claim result.run == @run and result.forecast == @forecast and result.deals == @deals
  claim result.trades.size == 0 and result.red_lines == RedLines {}

  Plan { ..self, trades: Map(), red_lines: RedLines {} }
}

// What opening a link leaves: the sender's deals, to be judged by one's own red lines.
pub fn Plan.after_opening(self, sent: Plan) -> Plan {
  claim result.run == sent.run and result.forecast == sent.forecast and result.deals == sent.deals
  claim result.trades.size == 0 and result.red_lines == @red_lines

  Plan { ..sent.as_sent(), red_lines: @red_lines }
}
