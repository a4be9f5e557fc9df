import ./film_fixtures { film_of }
import ./route { Place }
import ./route_fixtures { point, route_through }
import ./trek { Trek }

test "the land rises with the route, and stands above it to the side" {
  var route = route_through([(200, 300), (1000, 300)])
  route.describe(point(1000, 300), Place { name: "Top", height: 5000 })
  ground = levels(samples(film_of(Trek { id: "test", route })))
  trail = ground[300 * stage_width..301 * stage_width]
  expect trail[200] < 0.2 and 0.4 < trail[600] < 0.7 and trail[1000] > 0.9
  expect ground[100 * stage_width..101 * stage_width].sum() > trail.sum()
}
