// How the film's frames are divided among its clips.
import ./sharing { share }

pub const frames_per_second = 30
pub const total_frames = 40 * frames_per_second
pub const last_frame = total_frames - 1

// A fifth of a second is about the least that anyone can see, or grab on the timeline.
pub const shortest_clip = 6
pub const most_clips = total_frames / shortest_clip

pub type Frame = Int where 0 <= it < total_frames
pub type ClipLength = Int where shortest_clip <= it <= total_frames

// The frames that rest days add to a pause. A trek lasts at most a year.
pub type Rest = Int where 0 <= it <= 365 * frames_per_second

// A clip would like its `natural` length, unless someone has stretched it, and so `held` it. Either
// way, `rest` more frames are added to its end.
pub data Wish { natural: Size, held: ClipLength? = none, rest: Rest = 0 }

pub fn Wish.shortest(self) -> Int { shortest_clip + @rest }
pub fn Wish.least(self) -> Int { (@held else shortest_clip) + @rest }

// Free clips share the spare frames by how much they'd like beyond the least.
fn Wish.weight(self) -> Size {
  if @held is none { max(@natural - shortest_clip, 1) } else { 0 }
}

// Whether the held clips leave room for the free ones, and one of those can take up the slack.
pub fn can_grant(wishes: [Wish]) -> Bool {
  wishes.any(wish => wish.held is none) and wishes.sum(Wish.least) <= total_frames
}

// Clip i runs from cuts[i] up to cuts[i + 1], so there can be no gap and no overlap.
pub type Timeline { pub readonly cuts: List<Int> }
  // However it was made, the film is forty seconds long, and no clip is squeezed out of it.
  claim @cuts.size >= 2 and @cuts[0] == 0 and @cuts[@cuts.size - 1] == 1200
  claim every later in 0..@cuts.size {
    every earlier in 0..later { @cuts[earlier] + 6 <= @cuts[later] }
  }

pub fn Timeline.new(wishes: [Wish]) -> Timeline {
  require can_grant(wishes)
  claim result.clip_count() == wishes.size
  claim every i in 0..wishes.size {
    if wishes[i].held is some(held) { result.length(i) == held + wishes[i].rest }
  }

  claim every i in 0..wishes.size { result.length(i) >= wishes[i].shortest() }

  // Beyond its least, each clip gets its part of the spare frames, to within one.
  spec whole = wishes.sum(Wish.weight)
  spec spare = total_frames - wishes.sum(Wish.least)
  claim every i in 0..wishes.size {
    ((result.length(i) - wishes[i].least()) * whole - spare * wishes[i].weight()).abs() < whole
  }

  extras = share(total_frames - wishes.sum(Wish.least), wishes.map(Wish.weight))
  prove wishes.map(Wish.weight).sum() == whole
  prove every i in 0..wishes.size {
    (extras[i] * whole - spare * wishes[i].weight()).abs() < whole
  }

  var cuts: List<Int> = [0]
  for i, wish in wishes {
    invariant cuts.size == i + 1 and cuts[0] == 0
    invariant cuts[i] == wishes[..i].sum(Wish.least) + extras[..i].sum()
    invariant every j in 0..i { cuts[j + 1] - cuts[j] == wishes[j].least() + extras[j] }
    invariant every later in 0..=i {
      every earlier in 0..later { cuts[earlier] + shortest_clip <= cuts[later] }
    }

    cuts.push(cuts[i] + wish.least() + extras[i])
  }

  timeline = Timeline { cuts }
  prove every i in 0..wishes.size { timeline.length(i) - wishes[i].least() == extras[i] }
  timeline
}

pub fn Timeline.clip_count(self) -> Int { @cuts.size - 1 }
pub fn Timeline.start(self, clip: Int) -> Int { @cuts[clip] }
pub fn Timeline.end(self, clip: Int) -> Int { @cuts[clip + 1] }
pub fn Timeline.length(self, clip: Int) -> Int { @end(clip) - @start(clip) }

pub fn Timeline.clip_at(self, frame: Frame) -> Int {
  claim 0 <= result < @clip_count() and @start(result) <= frame < @end(result)

  var clip = 0
  while @end(clip) <= frame { clip += 1 }

  clip
}

// Holds one clip so that it has `frames` in all, or as near to that as the others allow. If all the
// others were held, they're released, since something has to take up the slack.
pub fn stretch(edit wishes: List<Wish>, clip: Int, frames: Int) {
  require can_grant(wishes) and 0 <= clip < wishes.size and wishes.size >= 2
  claim can_grant(wishes) and wishes.size == old wishes.size
  claim every i in 0..wishes.size { wishes[i].rest == (old wishes)[i].rest }

  // It gets what was asked, unless that's too short or the free clips have nothing left to give.
  spec asked = frames - (old wishes)[clip].rest
  claim wishes[clip].held is some(held)
    and (held == max(asked, shortest_clip)
      or (held < asked and wishes.sum(Wish.least) == total_frames))
  claim if has_another_free(old wishes, clip) {
    every i in 0..wishes.size { i == clip or wishes[i] == (old wishes)[i] }
  } else {
    every i in 0..wishes.size { i == clip or wishes[i].held is none }
  }

  if not has_another_free(wishes, clip) { wishes = wishes.map(wish => Wish { ..wish, held: none }) }
  room = total_frames - wishes.sum(Wish.least) + wishes[clip].least()
  wishes[clip].held = frames.clamp(wishes[clip].shortest(), room) - wishes[clip].rest
}

fn has_another_free(wishes: [Wish], clip: Int) -> Bool {
  claim result == (any i in 0..wishes.size { i != clip and wishes[i].held is none })

  for i, wish in wishes {
    if i != clip and wish.held is none { return true }
  }

  false
}

// Releases held clips, the longest first, until the rest fit. Adding or removing a stop can call
// for that, and so can a rest day.
pub fn settle(edit wishes: List<Wish>) {
  require not wishes.is_empty() and wishes.sum(Wish.shortest) <= total_frames
  claim can_grant(wishes) and wishes.size == old wishes.size
  claim every i in 0..wishes.size { wishes[i].rest == (old wishes)[i].rest }
  claim if can_grant(old wishes) { wishes == old wishes }
  claim every i in 0..wishes.size { wishes[i].held is none or wishes[i] == (old wishes)[i] }

  while not can_grant(wishes) {
    longest = wishes.filter_map(wish => wish.held).max() else panic("free clips always fit")
    at = wishes.find_where(wish => wish.held == longest) else panic("it was just found")
    wishes[at].held = none
  }
}
