// Which day each frame shows, rest days included.
part of film

pub fn Film.day_count(self) -> Int { @stop(@stop_count() - 1).day - @stop(0).day + 1 }

// The frame where a stop's rest days begin. With none, that's the end of its pause.
pub fn Film.rest_start(self, stop: Int) -> Int {
  @motion.pause_end(stop) - rests.frames_in(@trek, pause_clip(stop))
}

fn Film.day_at(self, frame: Frame) -> Int {
  // A leg has the day of the stop that it leads to, and so does a pause until its rest days begin.
  claim every i in 0..@stop_count() {
    if (i == 0 or frame >= @motion.pause_end(i - 1)) and frame < @rest_start(i) {
      result == @stop(i).day
    }
  }

  // Then each of those has its turn, for just its length.
  claim every i in 0..@stop_count() {
    if @rest_start(i) <= frame < @motion.pause_end(i) {
      (earlier_days, length) = (result - @stop(i).day - 1, rests.day_length(@trek))
      0 <= earlier_days < rests.days_at(@trek, i)
        and earlier_days * length <= frame - @rest_start(i) < (earlier_days + 1) * length
    }
  }

  stop = stop_of(@motion.timeline.clip_at(frame))
  rested = frame - @rest_start(stop)
  @stop(stop).day + if rested < 0 { 0 } else { 1 + rested / rests.day_length(@trek) }
}

pub proof fn day_never_runs_backward(film: Film, earlier: Frame, later: Frame) {
  require earlier <= later
  claim film.day_at(earlier) <= film.day_at(later)

  first = stop_of(film.motion.timeline.clip_at(earlier))
  second = stop_of(film.motion.timeline.clip_at(later))
  prove film.stop(second).day <= film.day_at(later)
  if first < second { prove film.day_at(earlier) <= film.stop(first + 1).day }
}

pub data DayLength { key day: Int, frames: Int, is_rest: Bool }

// The days that the film shows, in order.
pub fn Film.days(self) -> List<DayLength> {
  var days = List<DayLength>()
  for DayStops { day, first, end } in days_of(@trek.route) {
    frames = @rest_start(end - 1) - @motion.timeline.start(max(leg_clip(first), 0))
    days.push(DayLength { day, frames, is_rest: false })
    for later in 1..=rests.days_at(@trek, end - 1) {
      days.push(DayLength { day: day + later, frames: rests.day_length(@trek), is_rest: true })
    }
  }

  days
}
