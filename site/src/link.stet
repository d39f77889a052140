// A plan in a link, for sending to the other side. It's after the "#", so no server is sent it.
import codec
import json
import ./rules/plan { Plan }
import ./rules/red_lines { RedLines }

pub const marker = "plan="

pub fn link_to(plan: Plan, address: Str) -> Text {
  "{address.cut('#').0}#{marker}{codec.base64_url(json.encode(plan.as_sent()))}"
}

// Two plans with the same run, forecast and deals have the same link, whatever their red lines.
pub proof fn link_keeps_secrets(plan: Plan, other: Plan, address: Str) {
  require identical(plan.run, other.run)
    and plan.forecast == other.forecast
    and identical(plan.deals, other.deals)
  claim link_to(plan, address) == link_to(other, address)
}

pub fn plan_in(fragment: Str) -> Plan? {
  claim if result is some(sent) { sent.red_lines == RedLines {} }

  encoded = try fragment.strip_prefix(marker)
  bytes = try codec.from_base64_exact(encoded, codec.base64_url_safe)
  json.try_decode<Plan>(try bytes.utf8())?.as_sent()
}
