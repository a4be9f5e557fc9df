// The words for a film's stops, clips and frames.
part of film

pub fn Film.stop_name(self, stop: Int) -> Text {
  name = @stop(stop).place.name
  if name.is_blank() { "Stop {stop + 1}" } else { name.trim() }
}

pub fn Film.clip_name(self, clip: Int) -> Text {
  to = stop_of(clip)
  if is_pause(clip) { @stop_name(to) } else { "{@stop_name(to - 1)} to {@stop_name(to)}" }
}

pub fn Film.caption(self, shot: Shot) -> Text {
  stop = @stop(shot.stop)
  if shot.day == stop.day { return @clip_name(shot.clip) }
  if stop.place.name.is_blank() { "Rest day" } else { "Rest day at {@stop_name(shot.stop)}" }
}

pub fn Film.summary(self) -> Text {
  days = @day_count().with_noun("day", "days")
  "{days} · {@distance().to_fixed(1)} km · {meters(@figures.climb)} of climbing"
}

pub fn Reading.figures(self) -> Text {
  "{meters(@height.round().to_int_clamped())} · {@kilometers.to_fixed(1)} km"
}
