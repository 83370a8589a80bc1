import ./calls { Call }
import ./grid { Pixel }
import ./journey { Journey }
import ./route { plan }
import ./thinning { kept_steps }
import ./worlds { upright_world }

test "any name reads back whole from the route's last column" (name: Text) {
  pixel = Pixel { row: 17, column: 54 }
  call = Call { name, pixel, earliest: 0, latest: 0, rest: 0 }
  outcome = plan(Journey { ..upright_world("#", 0.0), start: pixel }, [call])
  rows = csv.rows(route_csv(outcome, kept_steps(outcome, none)), ',')
  expect rows.map(row => row[6..]) == [["call"], [name], [""]]
}
