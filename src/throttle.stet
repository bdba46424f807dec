// Decides who may go next. The server has two kinds of job: a reader's turn, in which its tiles are
// chosen, and a clip, whose checksums are worked out. The largest of either takes milliseconds, and
// asking for it takes one small datagram, so without this one caller could starve the rest.
//
// - Each source gets a tenth of the server's time. A job puts it in debt, which time pays off, and
//   the main lane is closed to it while it owes too much.
// - Small jobs can then take the express lane, so that they don't wait for large ones to be paid
//   for.
// - A turn that finds no lane open waits, and the reader who has waited longest goes first.
// - A clip that finds none is ignored, unless its reader has earned it by a turn. Otherwise a busy
//   neighbor could have all of them ignored.
must not panic

import addr { Addr }
import ./clip { Clip, max_rectangles }
import ./view { View }

// A source may be this far ahead of its share.
const max_debt = 250ms

// Clips are handled ahead of turns. If they could use all of that, a flood would leave no turns.
const max_debt_for_clips = max_debt / 2

// No single job takes this long, unless the whole process was paused, which isn't the caller's
// fault.
const max_charge = 100ms

// An earned clip has to come this long after the reader's last. If it could follow every turn, a
// reader's own clips could use up the time for its tiles.
const earned_clip_interval = 500ms

// An IPv4 address, or an IPv6 /48, since one caller often has many addresses in that.
pub type Source = v4(u32) | v6(u64)

pub fn source_of(address: Addr) -> Source {
  match address.unmapped() {
    :v4(bits) => :v4(bits)
    :v6(high, _) => :v6(high >> 16)
  }
}

// A small job takes well under a millisecond.
pub type JobSize = small | large

// Nearly all of a turn's time goes into listing the tiles of its new view, if it has one.
pub fn size_of_turn(new_view: View?) -> JobSize {
  view = new_view else return :small
  if view.width * view.height <= 2048 * 2048 { :small } else { :large }
}

// Rows count as well as pixels, since each is a fresh trip to memory.
pub fn size_of_clip(clip: Clip) -> JobSize {
  is_small = clip.rectangles.size <= max_rectangles
    and clip.rectangles.sum(area => area.height) <= 2048
    and clip.rectangles.sum(area => area.width * area.height) <= 2_097_152
  if is_small { :small } else { :large }
}

// A job's debt is its time multiplied by the factor. One in the express lane runs up a debt in
// both, so it counts toward the share like any other. Only half of the share can go that way, and
// so the main lane always opens again.
pub table Lane | cost_factor: Int {
  main         | 10
  express      | 20
}

// A reader's place among those of its source. It ends with the reading, while a debt outlasts it.
pub type Standing {
  pub readonly earned_clip: JobSize? = none,  // The largest that it may have with no lane open.
  pub readonly clipped_at: MonotonicTime = MonotonicTime.distant_past(),

  // When it last had a turn, and when one last left it with a large clip earned.
  waiting_for_a_turn_since: MonotonicTime,
  waiting_for_a_large_clip_since: MonotonicTime,
}

pub fn Standing.new(now: MonotonicTime) -> Standing {
  Standing { waiting_for_a_turn_since: now, waiting_for_a_large_clip_since: now }
}

// A turn earns one clip, of the largest size that its lane takes.
pub fn Standing.record_turn(edit self, lane: Lane, now: MonotonicTime) {
  claim @earned_clip is not none and if lane is :main { @earned_clip == :large }

  @waiting_for_a_turn_since = now

  // A large clip that was earned before isn't lost by a turn in the express lane.
  if lane is :main or @earned_clip == :large {
    @earned_clip = :large
    @waiting_for_a_large_clip_since = now
  } else {
    @earned_clip = :small
  }
}

// Any clip that's answered uses up the one that was earned.
pub fn Standing.record_clip(edit self, now: MonotonicTime) {
  @earned_clip = none
  @clipped_at = now
}

// An earned clip goes in the lane where it was earned.
fn Standing.lane_for_earned_clip(self, size: JobSize, now: MonotonicTime) -> Lane? {
  if now - @clipped_at < earned_clip_interval { return none }
  match try @earned_clip {
    :large => :main
    :small => if size is :small { :express } else { none }
  }
}

pub data Throttle { in_debt_until: Map<(Source, Lane), MonotonicTime> = Map() }

// Readers take their turns in this order, earliest first. Once the main lane is open, the turns
// that a reader has had in the express lane mustn't cost it its place, or it might never earn a
// large clip.
pub fn Throttle.waiting_since(
  self,
  source: Source,
  standing: Standing,
  now: MonotonicTime,
) -> MonotonicTime {
  if @is_within_share(source, now) {
    standing.waiting_for_a_large_clip_since
  } else {
    standing.waiting_for_a_turn_since
  }
}

// Returns none if the turn has to wait.
pub fn Throttle.lane_for_turn(self, source: Source, size: JobSize, now: MonotonicTime) -> Lane? {
  // No turn waits while its source is within its share, and no large one goes ahead otherwise.
  claim (result == :main) == @is_within_share(source, now)
    and (size is :small or result != :express)

  @open_lane(source, size, max_debt, now)
}

// Returns none if the clip has to be ignored.
pub fn Throttle.lane_for_clip(
  self,
  source: Source,
  standing: Standing,
  size: JobSize,
  now: MonotonicTime,
) -> Lane? {
  claim size is :small or result != :express

  @open_lane(source, size, max_debt_for_clips, now) else standing.lane_for_earned_clip(size, now)
}

// Whether a clip of that size would go ahead without having been earned.
pub spec fn Throttle.is_open_to_clips(
  self,
  source: Source,
  size: JobSize,
  now: MonotonicTime,
) -> Bool {
  @open_lane(source, size, max_debt_for_clips, now) is not none
}

fn Throttle.open_lane(
  self,
  source: Source,
  size: JobSize,
  limit: Duration,
  now: MonotonicTime,
) -> Lane? {
  if @debt(source, :main, now) <= limit { return :main }
  if size is :small and @debt(source, :express, now) <= limit { :express } else { none }
}

pub fn Throttle.is_within_share(self, source: Source, now: MonotonicTime) -> Bool {
  @debt(source, :main, now) <= max_debt
}

fn Throttle.debt(self, source: Source, lane: Lane, now: MonotonicTime) -> Duration {
  (@in_debt_until.get((source, lane)) else now) - now
}

pub fn Throttle.charge(
  edit self,
  source: Source,
  lane: Lane,
  started: MonotonicTime,
  ended: MonotonicTime,
) {
  time = min(ended - started, max_charge)
  @add_debt(source, :main, started, time)
  if lane is :express { @add_debt(source, :express, started, time) }
}

fn Throttle.add_debt(edit self, source: Source, lane: Lane, since: MonotonicTime, time: Duration) {
  edit until = @in_debt_until.get_or_insert((source, lane), since)
  until = max(until, since) + time * lane.cost_factor
}

pub fn Throttle.forget_paid_debts(edit self, now: MonotonicTime) {
  @in_debt_until.retain((_, until) => until > now)
}
