// Voyages for the tests to start from.
import ./castle { Castle }
import ./mountains { Limit, Mountain, Route, Weather }
import ./voyage { Voyage }

// A castle from its plan, with a peak for each limit. They're called Peak 1, Peak 2 and so on. The
// weather is the first one's, and the others are calm.
pub fn trip(plan: [Str], limits: [Limit] = [50], weather: Weather = :calm) -> Voyage {
  cards = List.filled_by(limits.size, i => Mountain {
    name: "Peak {i + 1}",
    limit: limits[i],
    weather: if i == 0 { weather } else { :calm },
  })

  Voyage(Route.of(cards) else panic("the limits rise"), Castle.from_plan(plan))
}
