// Gives each named place its label: it asks for the boxes and times that would suit the name, and
// has placement.stet choose among them.
import ./lettering { label_width }
import ./motion { Motion }
import ./name_boxes { boxes_near }
import ./name_look { fade_frames }
import ./name_obstacles { all_obstacles, obstacles, trail_ahead }
import ./name_owners { is_mistakable }
import ./name_promises {
  are_apart, gives_way_fairly, is_inside_map, is_off_the_stops, is_off_the_trail_ahead,
  is_one_for_each_name, is_plainly_its_own, is_there_for_a_pause, may_displace,
}
import ./placement { Choice, Label, Request, Spot }
import ./route { Route }
import ./timeline { frames_per_second, total_frames }

// A name has faded in by the time that the marker arrives, and is then left long enough to read.
const reading_frames = frames_per_second * 3 / 2

// Lying over the trail that's been walked is worse than any box's own cost, and a later visit is
// worse still.
const cost_of_covering = 100
const cost_of_waiting = 200

// A label for each place that has a name, in the order that they're first reached.
pub fn labels(route: Route, motion: Motion) -> List<Label> {
  require motion.trail.marks.size == route.stops.size
  claim is_one_for_each_name(result, route)
  claim are_apart(result)
  claim every label in result {
    if label.spot is some(spot) {
      is_there_for_a_pause(spot, label.request.stop, route, motion) and is_inside_map(spot.box)
    }
  }

  claim every label in result {
    if label.spot is some(spot) {
      is_off_the_stops(spot.box, route) and is_off_the_trail_ahead(spot, motion)
    }
  }

  claim every label in result {
    if label.spot is some(spot) {
      is_plainly_its_own(spot.box, route.stops[label.request.stop].at, route)
    }
  }

  claim every label in result {
    gives_way_fairly(label, result, route, all_obstacles(route, motion))
  }

  trail = trail_ahead(motion)
  asked = requests_for(route, motion, trail)
  in_the_way = obstacles(route, trail)
  by_rank = placement.place(asked, in_the_way)
  spec placed = by_rank
  prove every label in placed { is_sound(label.request, route, motion) }
  prove every later in 0..placed.size {
    every earlier in 0..later { placed[earlier].request.stop != placed[later].request.stop }
  }

  prove every later in 0..placed.size {
    every earlier in 0..later {
      may_displace(placed[earlier].request.stop, placed[later].request.stop, route)
    }
  }

  in_order = by_rank.sorted_by(label => label.request.stop)
  prove every i in 0..placed.size { gives_way_fairly(placed[i], in_order, route, in_the_way) } by {
    is_fair_in_any_order(placed[i], placed[..i], in_order, route, in_the_way)
  }

  in_order
}

proof fn is_fair_in_any_order(
  label: Label,
  ahead: [Label],
  all: [Label],
  route: Route,
  in_the_way: [Spot],
) {
  require placement.is_fair(label, ahead, in_the_way)
  require every rival in ahead {
    all.has(rival) and may_displace(rival.request.stop, label.request.stop, route)
  }

  claim gives_way_fairly(label, all, route, in_the_way)
}

fn requests_for(route: Route, motion: Motion, trail: [Spot]) -> List<Request> {
  require motion.trail.marks.size == route.stops.size
  claim every asked in result { is_sound(asked, route, motion) }
  claim every i in 0..route.stops.size {
    if needs_label(route, i) {
      any asked in result { asked.stop == i }
    }
  }

  claim every later in 0..result.size {
    every earlier in 0..later { result[earlier].stop < result[later].stop }
  }

  var requests = List<Request>()
  for i in 0..route.stops.size {
    if needs_label(route, i) { requests.push(request(route, motion, i, trail)) }
  }

  requests
}

// A Route's type lets it name a place on only some of its visits.
fn needs_label(route: Route, stop: Int) -> Bool {
  route.first_named_visit(route.stops[stop].at) == stop
}

spec fn is_sound(asked: Request, route: Route, motion: Motion) -> Bool {
  0 <= asked.stop < route.stops.size
    and needs_label(route, asked.stop)
    and asked.rank == route.stops[asked.stop].place.priority.rank
    and every choice in asked.choices {
      is_inside_map(choice.spot.box)
        and is_plainly_its_own(choice.spot.box, route.stops[asked.stop].at, route)
        and is_there_for_a_pause(choice.spot, asked.stop, route, motion)
    }
}

// A place that has no room on the first visit gets another chance on each later one.
fn request(route: Route, motion: Motion, first_visit: Int, trail: [Spot]) -> Request {
  require motion.trail.marks.size == route.stops.size and 0 <= first_visit < route.stops.size
  claim result.stop == first_visit
  claim if needs_label(route, first_visit) { is_sound(result, route, motion) }

  stop = route.stops[first_visit]
  boxes = boxes_near(stop.at.vector(), label_width(stop.place)).map(((box, cost)) => {
    (box, cost + if trail.any(step => step.box.overlaps(box)) { cost_of_covering } else { 0 })
  })

  var choices = List<Choice>()
  for visit in first_visit..route.stops.size {
    if route.stops[visit].at != stop.at { continue }
    arrival = motion.pause_start(visit)
    from = max(arrival - fade_frames, 0)
    until = min(max(motion.pause_end(visit), arrival + reading_frames) + fade_frames, total_frames)
    for (box, cost) in boxes {
      if is_mistakable(box, stop.at, route) { continue }
      delay = (visit - first_visit) * cost_of_waiting
      choices.push(Choice { spot: Spot { box, from, until }, cost: cost + delay })
    }
  }

  Request { stop: first_visit, rank: stop.place.priority.rank, choices }
}
