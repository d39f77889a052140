import ./rules/red_lines { RedLines }
import ./sample { sample_plan }

test "a link gives back the run, the forecast and the deals that were put in it" (plan: Plan) {
  (address, fragment) = link_to(plan, "/deals#old").cut('#')
  expect address == "/deals"
    and plan_in(fragment else "") == Plan(plan.run, plan.forecast, plan.deals)
}

test "a link that was edited to break a rule is refused" {
  (honest, edited) = each(
    (`"cost":5`, `"cost":2`),
    (`"cost":5`, `"cost":7`),
    (`"rate":40.00`, `"rate":140.00`),
    (`"seats":120`, `"seats":0`),
    (`"worst":10`, `"worst":99`),
  )
  text = json.encode(sample_plan)
  expect text.contains(honest)
  expect plan_in(marker + codec.base64_url(text.replace(honest, edited))) is none
}

test "red lines are neither sent in a link, nor taken from one that was edited to have them" (
  lines: RedLines,
) {
  var plan = copy sample_plan
  plan.set_red_lines(lines)
  expect link_to(plan, "/") == link_to(sample_plan, "/")
  expect plan_in(marker + codec.base64_url(json.encode(plan))) == sample_plan
}

test "starting terms are neither sent in a link, nor taken from one that was edited to have them" {
  var plan = copy sample_plan
  expect plan.trade(sample_plan.deals[0], 3000)
  as_it_stands = Plan(plan.run, plan.forecast, plan.deals)
  expect plan != as_it_stands and link_to(plan, "/") == link_to(as_it_stands, "/")
  expect plan_in(marker + codec.base64_url(json.encode(plan))) == as_it_stands
}
