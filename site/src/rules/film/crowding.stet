// Which names a film has no room for, and that the rest can't be mistaken for each other.
part of film

// The stops whose names found no clear space.
pub fn Film.crowded_out(self) -> List<Int> {
  // No name goes missing unreported, and none is reported that's shown.
  claim every stop in @trek.route.stops {
    if not stop.place.name.is_blank() {
      @shows_name_at(stop.at) != any reported in result { @stop(reported).at == stop.at }
    }
  }

  @labels.filter(label => label.spot is none).map(label => label.request.stop)
}

pub spec fn Film.shows_name_at(self, at: Point) -> Bool {
  any label in @labels {
    @stop(label.request.stop).at == at and label.spot is not none
  }
}

// The harm that a name can do: with no line to its own stop, it's taken for the nearest one's.
pub proof fn a_name_with_no_line_is_nearest_its_stop(film: Film, label: Label) {
  require film.labels.has(label)

  spec own = film.stop(label.request.stop).at
  claim if label.spot is some(spot) and not has_line(spot.box, own) {
    every other in film.trek.route.stops {
      other.at == own or squared_distance(spot.box, own) < squared_distance(spot.box, other.at)
    }
  }

  if label.spot is some(spot) {
    prove has_line(spot.box, own) == is_far_enough_for_a_line(spot.box, own)
    prove every other in film.trek.route.stops {
      has_line(spot.box, own)
        or other.at == own
        or squared_distance(spot.box, own) < squared_distance(spot.box, other.at)
    } by {
      squares_keep_order(spot.box, own, other.at)
    }
  }
}
