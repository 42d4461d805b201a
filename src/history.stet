// The anchors that can still be learned from, and the flow since each of them.

import bytes { Bytes }
import ./anchor { Level }
import ./settings { Percent }
import ./stretch { Stretch, empty_stretch }

pub data Mark {
  level: Level,
  since: Stretch,
  // Once the capacity has been learned from this flow, only a much better anchor can use it again.
  max_partner_error: Percent = 100.0,
}

// An anchor is much better than another if its error is less than this share of the other's.
const much_better = 0.5

// It keeps the latest anchor at each whole percent, so there are at most 101.
pub type History {
  // Each mark's stretch ends at the latest anchor, so that a flow needn't visit them all.
  pub readonly marks: List<Mark> = [],
  // The anchor that the bias and the efficiency will next be learned from.
  baseline: Mark? = none,
  since_latest: Stretch = empty_stretch,
}

pub History is Bytes

pub fn History.new() -> History {
  claim result.is_empty()

  History {}
}

// Whether there's no anchor to learn from, for the capacity, the bias or the efficiency.
pub spec fn History.is_empty(self) -> Bool { @marks.is_empty() and @baseline is none }

// Whether an anchor at this level is remembered.
pub spec fn History.has(self, percent: F64) -> Bool {
  any mark in @marks { mark.level.percent == percent }
}

pub fn History.add_flow(edit self, stretch: Stretch) {
  claim identical(@marks, old @marks) and @is_empty() == (old self).is_empty()

  @since_latest = @since_latest.then(stretch)
}

pub fn History.add_anchor(edit self, level: Level, has_used_baseline: Bool = false) {
  claim @has(level.percent)
  claim every mark in @marks {
    mark.level.percent == level.percent or (old self).has(mark.level.percent)
  }

  @marks = @marks_until_now(mark => mark.level.percent.floor() != level.percent.floor())
  latest = Mark { level, since: empty_stretch }
  @marks.push(latest)

  // The older the baseline is, the more it shows, so only a much better anchor takes its place.
  @baseline = match @baseline_until_now() {
    some(kept) if not has_used_baseline and level.error >= much_better * kept.level.error => kept
    else => latest
  }

  @since_latest = empty_stretch
}

// Forgets the flow that the capacity has just been learned from, by an anchor with this error. Much
// better anchors are kept, or a vague reading half way down would waste a run from full to empty.
pub fn History.use_up(edit self, error: Percent) {
  claim every mark in @marks { (old self).has(mark.level.percent) }

  limit = (much_better * error).nextafter(0.0)  // The largest error that's much better.
  @marks = @marks
    .filter(mark => mark.level.error <= limit)
    .map(mark => Mark { ..mark, max_partner_error: min(mark.max_partner_error, limit) })

  @baseline = none
}

// The anchors at least `span` points away that one can be paired with, and all the flow since each.
// `is_wanted` is asked about each of `marks` that's left.
pub fn History.far_from(
  self,
  level: Level,
  span: F64,
  is_wanted: pure fn(Mark) -> Bool,
) -> List<Mark> {
  claim every mark in result { (mark.level.percent - level.percent).abs() >= span }
  claim result.is_empty() == every mark in @marks {
    not ((mark.level.percent - level.percent).abs() >= span)
      or level.error > mark.max_partner_error
      or not is_wanted(mark)
  }

  @marks_until_now(mark => {
    (mark.level.percent - level.percent).abs() >= span
      and level.error <= mark.max_partner_error
      and is_wanted(mark)
  })
}

pub fn History.baseline_until_now(self) -> Mark? { @baseline.map(mark => @until_now(mark)) }

pub fn History.latest_until_now(self) -> Mark? { @marks.last().map(mark => @until_now(mark)) }

fn History.marks_until_now(self, is_wanted: pure fn(Mark) -> Bool) -> List<Mark> {
  @marks.filter(is_wanted).map(mark => @until_now(mark))
}

fn History.until_now(self, mark: Mark) -> Mark { Mark { ..mark, since: @flow_since(mark) } }

// All the flow since one of `marks`.
pub fn History.flow_since(self, mark: Mark) -> Stretch { mark.since.then(@since_latest) }
