// Films for the other tests to use, and the lengths of their clips.
import ./film { Film }
import ./route { Route }
import ./timeline { Timeline }
import ./trek { Trek }

pub fn film_of(trek: Trek) -> Film { Film.of(trek) else panic("the route has stops") }

// Ten pixels are a kilometer.
pub fn trek_along(route: Route) -> Trek { Trek { id: "test", route, map_width: 128 } }
pub fn film_along(route: Route) -> Film { film_of(trek_along(route)) }

// Each clip's length in frames.
pub fn lengths_in(timeline: Timeline) -> List<Int> {
  List.filled_by(timeline.clip_count(), clip => timeline.length(clip))
}

pub fn lengths_of(trek: Trek) -> List<Int> { lengths_in(film_of(trek).motion.timeline) }
