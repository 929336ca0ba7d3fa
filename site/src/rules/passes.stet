// A pass is one drift of the lure across the edge of the blind patch. This file decides which
// passes count, and when two of them make a point of the outline.
import ./probe { Heading }
import ./sea { Spoke }

// A distance along a spoke from its start, in sea units. Nothing is longer than the sea is wide.
pub type Reach = Int where 0 <= it <= 1600

pub type Arrow = up | right | down | left

// A quiz tells whether the player was watching the shrimp. As they report, its pearl shows an arrow
// that's too small and brief to read from the corner of an eye. `answered` is none if they didn't
// answer in time.
pub data Quiz { shown: Arrow, answered: Arrow? }

pub fn Quiz.is_passed(self) -> Bool { @answered == some(@shown) }

pub data Pass { spoke: Spoke, heading: Heading, reach: Reach, quiz: Quiz }

fn are_there_and_back(first: Pass, second: Pass) -> Bool {
  first.heading == :inward and second.heading == :outward and first.spoke == second.spoke
}

// Eyes wobble and reactions vary, so two passes never match exactly. They roughly agree if they
// differ by no more than a third of the longer one.
fn roughly_agree(a: Reach, b: Reach) -> Bool { 3 * (a - b).abs() <= max(a, b) }

// An edge point carries the two passes that it came from, so none can exist without its evidence.
pub type EdgePoint { pub readonly inward: Pass, pub readonly outward: Pass }
  claim @inward.heading == :inward and @outward.heading == :outward
  claim @inward.spoke == @outward.spoke
  claim @inward.quiz.answered == some(@inward.quiz.shown)
  claim @outward.quiz.answered == some(@outward.quiz.shown)
  claim 2 * @inward.reach <= 3 * @outward.reach and 2 * @outward.reach <= 3 * @inward.reach

pub fn EdgePoint.from_passes(inward: Pass, outward: Pass) -> EdgePoint? {
  spec were_watched = inward.quiz.is_passed() and outward.quiz.is_passed()
  spec do_match = are_there_and_back(inward, outward) and roughly_agree(inward.reach, outward.reach)
  claim (result is not none) == (were_watched and do_match)
  claim if result is some(point) { point.inward == inward and point.outward == outward }

  if not inward.quiz.is_passed() or not outward.quiz.is_passed() { return none }
  if not are_there_and_back(inward, outward) { return none }
  if not roughly_agree(inward.reach, outward.reach) { return none }
  EdgePoint { inward, outward }
}

// A point lies halfway between its passes, so one bad press can move it by half of this.
pub const widest_gap = 40

// A dive asks more of its passes than `from_passes` does, which also has to read older maps.
pub fn EdgePoint.from_new_passes(inward: Pass, outward: Pass) -> EdgePoint? {
  spec are_close = -40 <= inward.reach - outward.reach <= 40
  claim result == if are_close { EdgePoint.from_passes(inward, outward) } else { none }

  if (inward.reach - outward.reach).abs() > widest_gap { return none }
  EdgePoint.from_passes(inward, outward)
}

pub fn EdgePoint.spoke(self) -> Spoke { @inward.spoke }

// The edge lies halfway between the two reports, where a quick or slow hand cancels out.
pub fn EdgePoint.reach(self) -> Reach {
  claim 0 <= @inward.reach + @outward.reach - 2 * result <= 1

  // The outline never goes beyond where the player said that the lure was.
  claim min(@inward.reach, @outward.reach) <= result <= max(@inward.reach, @outward.reach)

  (@inward.reach + @outward.reach) / 2
}
