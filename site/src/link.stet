// A plan in a link, for sending to the other side. It's after the "#", so no server is sent it.
import codec
import json
import ./rules/plan { Plan }

pub const marker = "plan="

pub fn link_to(plan: Plan, address: Str) -> Text {
  "{address.cut('#').0}#{marker}{codec.base64_url(json.encode(plan.as_sent()))}"
}

pub fn plan_in(fragment: Str) -> Plan? {
  encoded = try fragment.strip_prefix(marker)
  bytes = try codec.from_base64_exact(encoded, codec.base64_url_safe)
  json.try_decode<Plan>(try bytes.utf8())?.as_sent()
}
