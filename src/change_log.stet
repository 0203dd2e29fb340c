// What a node's recent changes touched. It finds the subjects of any last part of them without
// going through every change.
//
// A change is its subject's first since some point just if the subject's previous change is before
// that point. So each change notes its previous one, and the earliest of those in a block of
// changes that ends with it. A search skips each block that has only repeats.
import ./entry { NodeId }
import ./takeoff { Item }
import ./ties { Tie }

// What one numbered change is about.
pub type Subject = item(Item) | tie(Tie)

// This is much quicker to hash and to copy than a subject, which has names in it.
type SubjectId = (NodeId, Int)

// An author's item and tie can have the same number, since items are counted by themselves and a
// tie takes its change's number. Both start at 1, so negating a tie's keeps their ids apart.
fn Subject.id(self) -> SubjectId {
  match self {
    :item(item) => (item.author, item.number)
    :tie(tie) => (tie.author, -tie.number)
  }
}

// How many changes were pushed before this one, including those that have been discarded.
type Serial = Int

const before_all: Serial = -1

// The last `size` changes up to some one, and the earliest `previous` among them.
data Block { size: Int, earliest: Serial }

data Link { previous: Serial, block: Block }

pub type ChangeLog {
  pub readonly subjects: Deque<Subject> = Deque(),  // one for each change, ending with the latest
  links: Deque<Link> = Deque(),                     // the same
  latest: Map<SubjectId, Serial> = Map(),
  discarded: Int = 0,
}
  claim @links.size == @subjects.size and @discarded >= 0
  claim every at, link in @links {
    earlier = link.previous - @discarded
    earlier < at and (earlier < 0 or @subjects[earlier] == @subjects[at])
  }
  claim every at, link in @links { link.block.describes(@links, at) }

spec fn Block.describes(self, links: Deque<Link>, last: Int) -> Bool {
  @size >= 1 and every at, link in links {
    if last - @size < at <= last { @earliest <= link.previous }
  }
}

pub fn ChangeLog.new() -> ChangeLog {
  claim result.subjects.size == 0

  ChangeLog {}
}

pub fn ChangeLog.push(edit self, take subject: Subject) {
  claim @subjects.size == old @subjects.size + 1 and @subjects[@subjects.size - 1] == subject
  claim every at, earlier in old @subjects { @subjects[at] == earlier }

  serial = @discarded + @subjects.size
  noted = @latest.put(subject.id(), serial) else before_all

  // Ids are unique in a cluster, but what a range carries doesn't depend on that.
  previous = if @subjects.get(noted - @discarded) == subject { noted } else { before_all }

  // Blocks of one size join, as a binary counter carries, so a few of them cover any stretch.
  var block = Block { size: 1, earliest: previous }
  while @links.get(@links.size - block.size) is some(before) and before.block.size == block.size {
    invariant block.earliest <= previous and block.describes(@links, @links.size)

    block = Block { size: 2 * block.size, earliest: min(block.earliest, before.block.earliest) }
  }

  @links.push_back(Link { previous, block })
  @subjects.push_back(subject)
}

pub fn ChangeLog.discard_first(edit self) {
  require @subjects.size > 0
  claim @subjects.size == old @subjects.size - 1
  claim every at, subject in @subjects { subject == (old @subjects)[at + 1] }

  id = @subjects[0].id()
  if @latest.get(id) == @discarded { @latest.swap_remove(id) }
  @subjects.pop_front()
  @links.pop_front()
  @discarded += 1
}

// Where each subject first comes in `subjects` from the position `start` on, in order.
pub fn ChangeLog.first_changes(self, start: Size) -> List<Size> {
  claim every first in result { start <= first < @subjects.size }
  claim every at in start..@subjects.size {
    any first in result { @subjects[first] == @subjects[at] }
  }

  since = @discarded + start
  var found = List<Size>(), at = @links.size - 1
  while at >= start {
    invariant at < @links.size and every first in found { start <= first < @links.size }
    invariant every done, link in @links {
      if done > at and done >= start and link.previous < since { found.has(done) }
    }

    link = @links[at]
    if link.previous < since { found.push(at) }
    at -= if link.block.earliest < since { 1 } else { link.block.size }
  }

  found.reverse()
  prove every repeat in start..@subjects.size {
    any first in found { @subjects[first] == @subjects[repeat] }
  } by {
    leads_back_to_first(self, start, found, repeat)
  }

  found
}

// Following the links back from any change ends at its subject's first.
proof fn leads_back_to_first(log: ChangeLog, start: Size, found: [Size], at: Int) {
  require start <= at < log.links.size
  require every first, link in log.links {
    if first >= start and link.previous < log.discarded + start { found.has(first) }
  }

  claim any first in found { log.subjects.get(first) == log.subjects[at] }
  decreases at

  spec earlier = log.links[at].previous - log.discarded
  if earlier >= start { leads_back_to_first(log, start, found, earlier) }
}
