import ./sample { sample_plan }

test "a link gives back the plan that was put in it" (plan: Plan) {
  (address, fragment) = link_to(plan, "/deals#old").cut('#')
  expect address == "/deals" and plan_in(fragment else "") == plan
}

test "a link that was edited to break a rule is refused" {
  (honest, edited) = each(
    (`"cost":5`, `"cost":2`),
    (`"cost":5`, `"cost":7`),
    (`"rate":40.00`, `"rate":140.00`),
    (`"seats":120`, `"seats":0`),
    (`"worst":10`, `"worst":99`),
  )
  text = json.encode(sample_plan)
  expect text.contains(honest)
  expect plan_in(marker + codec.base64_url(text.replace(honest, edited))) is none
}
