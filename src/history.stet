// The anchors since the capacity was last relearned, and the flow since each of them.

import ./anchor { Level }
import ./stretch { Stretch }

pub data Mark { level: Level, since: Stretch }

// It keeps the latest anchor at each whole percent, so there are at most 101.
pub type History {
  // Each mark's stretch ends at the latest anchor, so that a flow needn't visit them all.
  pub readonly marks: List<Mark> = [],
  // The anchor that the bias will next be learned from.
  baseline: Mark? = none,
  since_latest: Stretch = Stretch {},
}

pub fn History.new() -> History {
  claim result.marks.is_empty()

  History {}
}

// Whether an anchor at this level is remembered.
pub spec fn History.has(self, percent: F64) -> Bool {
  any mark in @marks { mark.level.percent == percent }
}

pub fn History.add_flow(edit self, stretch: Stretch) {
  claim identical(@marks, old @marks)

  @since_latest = @since_latest.then(stretch)
}

pub fn History.add_anchor(edit self, level: Level, has_used_baseline: Bool = false) {
  claim @has(level.percent)
  claim every mark in @marks {
    mark.level.percent == level.percent or (old self).has(mark.level.percent)
  }

  @marks = @marks_until_now(mark => mark.level.percent.floor() != level.percent.floor())
  latest = Mark { level, since: Stretch {} }
  @marks.push(latest)

  // The older the baseline is, the more it shows, so only a much better anchor takes its place.
  @baseline = match @baseline_until_now() {
    some(kept) if not has_used_baseline and kept.level.error <= 2.0 * level.error => kept
    else => latest
  }

  @since_latest = Stretch {}
}

// The anchors that are at least `span` points from a level, each with all the flow since it.
pub fn History.far_from(self, percent: F64, span: F64) -> List<Mark> {
  claim result.is_empty()
    == every mark in @marks { not ((mark.level.percent - percent).abs() >= span) }

  @marks_until_now(mark => (mark.level.percent - percent).abs() >= span)
}

pub fn History.baseline_until_now(self) -> Mark? { @baseline.map(mark => @until_now(mark)) }

fn History.marks_until_now(self, is_wanted: pure fn(Mark) -> Bool) -> List<Mark> {
  @marks.filter(is_wanted).map(mark => @until_now(mark))
}

fn History.until_now(self, mark: Mark) -> Mark {
  Mark { ..mark, since: mark.since.then(@since_latest) }
}
