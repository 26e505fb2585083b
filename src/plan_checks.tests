// Checks the plans for the random networks of plan_inputs.tests against plan_model.tests.
import ./inputs { Input }
import ./limits { Limit, Limits }
import ./plan_inputs { District, in_metres }
import ./plan_model
import ./report { Request }

test "each plan is the best of all, and its chain is the one that's listed once it's built" (
  district: District,
) {
  Input { all_views, limits_by_mast } = inputs.read(district.draw())
  verdicts = plan_model.verdicts_of(all_views, district.masts())
  allowed = Limits { general: Limit { height: 500 * district.general }, by_mast: limits_by_mast }

  asked = district.drawings[1][0].name.name
  for request in [Request {}, Request { from: asked }, Request { to: asked }] {
    plain = report.write(all_views, request)
    pairs = plan_model.chains_in(plain).filter_map(line => line.strip_suffix(": no chain"))
    entries = pairs.map(pair => plan_model.entry(district, verdicts, pair)).join("")
    expect report.write(all_views, Request { ..request, plan_limits: allowed })
      == "{plain}\nPlans (limit {in_metres(district.general)} m)\n"
        + if pairs.is_empty() { "  none needed\n" } else { entries }
  }
}
