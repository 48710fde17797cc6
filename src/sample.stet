// Makes a damaged dump, and remembers what was really weighed.
import random { Rng }
import ./herd { Weighings }
import ./memory { Slot, bank_size, dump_size, slot_count }
import ./page { blank_byte, body_size, page_size }
import ./scale { Draft }

const current_generation: u16 = 42

// Two earlier weeks were erased, which left their pages where they were.
const erased_weeks = 2
const erased_head = 100

// A memory can't hold more than these, and `make` fails if it can't hold their product.
pub type SessionCount = Int where 1 <= it <= slot_count
pub type HeadCount = Int where 0 <= it <= slot_count * body_size
pub type Percent = Int where 0 <= it <= 100

pub data Plan {
  seed: Int,
  sessions: SessionCount,
  head: HeadCount,
  damage: Percent,
  crossings: Size,
}

// A session as it was weighed, and the slots that its pages went to.
pub data Truth { weighings: Weighings, slots: List<Slot> }

pub data Sample { dump: List<u8>, current: List<Truth>, erased: List<Truth> }

pub data MemoryFull {}

pub fn make(plan: Plan) -> Sample {
  var rng = random.new(plan.seed), dump = List.filled(dump_size, blank_byte)
  var erased = List<Truth>()
  for age in reverse 1..=erased_weeks {
    week = List.filled_by(7, day => herd.invent(edit rng, day - 7 * age, erased_head))
    drafts = week.map(session => scale.paginate(current_generation - u16(age), session.records()))
    erased.append(write_all(edit dump, week, drafts, scatter(edit rng, drafts, crossings: 0)))
  }

  var sessions = List<Weighings>(), drafts = List<List<Draft>>(), page_count = 0
  for day in 0..plan.sessions {
    session = herd.invent(edit rng, day, plan.head)
    var pages = scale.paginate(current_generation, session.records())

    // The power failed before the last session's last page was written.
    if day == plan.sessions - 1 and pages.size > 1 { _ = pages.pop() }
    page_count += pages.size
    if page_count > slot_count { fail MemoryFull {} }
    sessions.push(session)
    drafts.push(pages)
  }

  current = write_all(edit dump, sessions, drafts, scatter(edit rng, drafts, plan.crossings))
  for slot in 0..slot_count {
    edit bytes = dump[slot * page_size..(slot + 1) * page_size]
    if bytes[0] != blank_byte and rng.below(100) < plan.damage { spoil(edit rng, edit bytes) }
  }

  Sample { dump, current, erased }
}

// Takes the page's bytes out of the dump, as a bad download would.
pub fn Sample.drop_page(edit self, slot: Slot) {
  @dump.remove_range(slot * page_size, (slot + 1) * page_size)
}

fn write_all(
  edit dump: [u8],
  sessions: [Weighings],
  drafts: [List<Draft>],
  slots: [List<Slot>],
) -> List<Truth> {
  var truths = List<Truth>()
  for at, weighings in sessions {
    scale.write(edit dump, drafts[at], slots[at])
    truths.push(Truth { weighings, slots: slots[at] })
  }

  truths
}

// Gives each page a slot at random, as the scale does to spread wear. Up to `crossings` times, it
// puts two sessions' lookalike pages at one position in different banks, which luck seldom does.
fn scatter(edit rng: Rng, sessions: [List<Draft>], crossings: Size) -> List<List<Slot>> {
  var pages = List<(Int, Draft)>()
  for session, drafts in sessions { pages.append(drafts.map(draft => (session, draft))) }
  var slots = List.filled_by(slot_count, slot => Slot(slot))
  rng.shuffle(edit slots)

  var is_pinned = List.filled(slot_count, false), planted = 0
  for (one, other) in lookalikes(edit rng, pages) {
    if planted == crossings { break }
    twin = (slots[one] + bank_size) % slot_count
    holder = slots.find(twin) else panic("every slot is in the list")
    if is_pinned[one] or is_pinned[other] or is_pinned[holder] { continue }
    slots.swap(other, holder)
    is_pinned[one] = true
    is_pinned[other] = true
    planted += 1
  }

  var placed = List.filled(sessions.size, List<Slot>())
  for at, (session, _) in pages { placed[session].push(slots[at]) }
  placed
}

// Returns, in a random order, the pairs of pages from two sessions that cut a record at the same
// place.
fn lookalikes(edit rng: Rng, pages: [(Int, Draft)]) -> List<(Int, Int)> {
  var pairs = List<(Int, Int)>(), seen = List<Int>()
  for one, (session, draft) in pages {
    is_continued = pages.get(one + 1) is some((next_session, _)) and next_session == session
    if draft.header.owed == 0 or not is_continued { continue }
    for other in seen {
      (other_session, other_draft) = pages[other]
      if session != other_session
          and draft.header.owed == other_draft.header.owed
          and draft.header.counter == other_draft.header.counter {
        pairs.push((one, other))
      }
    }

    seen.push(one)
  }

  rng.shuffle(edit pairs)
  pairs
}

type Damage = flipped_bit | torn_write | scrambled

fn spoil(edit rng: Rng, edit bytes: [u8]) {
  match Damage.all[rng.below(Damage.all.size)] {
    :flipped_bit => bytes[rng.below(page_size)] ^= u8(1) << rng.below(8)
    :torn_write => bytes[rng.between(1, page_size - 1)..].fill(blank_byte)
    :scrambled => bytes.copy_from(rng.bytes(page_size))
  }
}
