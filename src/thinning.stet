// Chooses the steps of the route that get a row in route.csv.
import ./planet { Positive }
import ./route { Outcome }
import ./typed { is_due }

fn is_calling(outcome: Outcome, step: Int) -> Bool {
  any index, fate in outcome.fates {
    fate is :made(arrival) and outcome.calls[index].stay_from(arrival).includes(step)
  }
}

// The interval is in Earth days. With none, every step is kept. A call's steps always are, since
// route.csv has to bear out the dates that the summary gives.
pub fn kept_steps(outcome: Outcome, interval: Positive?) -> List<Int> {
  // They're steps of the route, in order, and none comes twice.
  claim every step in result { 0 <= step < outcome.route.size }
  claim every index in 1..result.size { result[index - 1] < result[index] }

  // The writer never loses either end of her route, or a row of a call, or any row unasked.
  claim outcome.route.is_empty() or (result.has(0) and result.has(outcome.route.size - 1))
  claim every index, fate in outcome.fates {
    if fate is :made(arrival) {
      every step in arrival..=arrival + outcome.calls[index].rest { result.has(step) }
    }
  }

  claim if interval is none { result == range_list(0, outcome.route.size) }

  steps = List.filled_by(outcome.route.size, step => step)
  days = interval else return steps
  steps.filter(step => {
    step == 0
      or step == outcome.route.size - 1
      or is_due(outcome.journey, days, step)
      or is_calling(outcome, step)
  })
}
