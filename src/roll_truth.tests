// Calls true rolls on generated weeks, and compares the sheets with what was really weighed.
import random { Rng }
import ./helpers { cells_of }
import ./herd { Weighings }
import ./memory { Memory, Slot, dump_size, slot_count }
import ./page { blank_byte, page_size }
import ./record { Definition, Field, Label, Value }
import ./rescue
import ./roll { Roll }
import ./roll_call
import ./sample { Percent, Plan, Sample, Truth }
import ./sample_sheets
import ./scale
import ./sheets

// How the foreman types his tags.
type Typing = exact | small_letters | other_zeros

fn Typing.spell(self, tag: Str) -> Text {
  match self {
    :exact => tag
    :small_letters => tag.lower_ascii()
    :other_zeros => tag.replace("A0", "a").replace("T", "t0").replace("-", "-00")
  }
}

fn Typing.roll(self, made: Sample) -> Roll {
  lines = cells_of(sample_sheets.true_roll(made))[1..].map(line => "{line[0]},{@spell(line[1])}\n")
  Roll.read("session,tag\n" + lines.join(""))
}

// Checks the rules on the roll's sheets, and returns how many fragments' rows they have.
fn check_true_roll(made: Sample, typing: Typing) -> Int {
  dump = Memory.read(made.dump)

  // README.md's limit: an erased week passes for the current one if none of that can be read.
  if dump.current_generation() != 42 { return 0 }
  rescued = rescue.rescue(dump)
  exact =
    sheets.export_roll(roll_call.call(dump, rescued, Roll.read(sample_sheets.true_roll(made))))
  all_sheets = sheets.export_roll(roll_call.call(dump, rescued, typing.roll(made)))
  listed = made.current.map(truth => truth.weighings).filter(day => not day.rows.is_empty())
  expect all_sheets.size == listed.size + 1

  // How the tags are typed neither loses a row nor changes one.
  expect all_sheets[..listed.size] == exact[..listed.size]

  var due: List<List<Text>> = [["session", "tag"]], placed_count = 0
  for at, day in listed {
    position = day.definition.fields.find_where(field => field.name == "tag") else panic("no tag")
    var left = day.rows.map(row => row.map(value => value.cell())), weighed = Set<Text>()
    for line in cells_of(all_sheets[at].text)[1..] {
      // Each row is one of this session's weighings, and none is given twice.
      _ = left.remove(left.find(line[1..]) else panic("{line} isn't in {day.definition.title}"))
      weighed.add(line[1 + position])
      if line[0].starts_with("fragment") { placed_count += 1 }
    }

    for row in day.rows {
      tag = row[position].cell()
      if not weighed.has(tag) { due.push_unique([day.definition.title, typing.spell(tag)]) }
    }
  }

  expect cells_of(all_sheets[listed.size].text) == due
  placed_count
}

type Sessions = Int where 1 <= it <= 10
type Head = Int where 0 <= it <= 80

test "a sample's roll gives each animal its own weighing, or sends it back" (
  seed: Int,
  sessions: Sessions,
  head: Head,
  damage: Percent,
  crossings: u8,
  dropped: Slot?,
  typing: Typing,
) {
  set_time_limit(120s)
  var made = sample.make(Plan { seed, sessions, head, damage, crossings })
  if dropped is some(slot) { made.drop_page(slot) }
  _ = check_true_roll(made, typing)
}

// No two of a sample's sessions share an animal. Here they all draw on one herd, which the dams are
// from too, and an animal may cross twice. No two weighings have the same weight.
fn invent_day(edit rng: Rng, day: Int, herd: [Label]) -> Weighings {
  names = [["tag", "dam"], ["dam", "tag"]][rng.below(2)]
  var fields = names.map(name => Field { name, kind: :label })
  fields.push(Field { name: "weight", kind: :tenths })
  rows = List.filled_by(rng.below(60), at => {
    var row = names.map(_ => Value.label(herd[rng.below(herd.size)]))
    row.push(:tenths(u16(100 * day + at)))
    row
  })

  Weighings { definition: Definition { title: "Day {day}", fields }, rows }
}

// The first two days were erased, and a quarter of all the pages are damaged.
fn week_of_one_herd(seed: Int, herd: [Label]) -> Sample {
  var rng = random.new(seed), free = List.filled_by(slot_count, slot => Slot(slot))
  var made = Sample { dump: List.filled(dump_size, blank_byte), current: [], erased: [] }
  rng.shuffle(edit free)
  for day in 0..7 {
    weighings = invent_day(edit rng, day, herd)
    drafts = scale.paginate(if day < 2 { 41 } else { 42 }, weighings.records())
    slots = free.split_off(free.size - drafts.size)
    scale.write(edit made.dump, drafts, slots)
    for slot in slots {
      if rng.below(4) == 0 { made.dump[slot * page_size + rng.below(24)] ^= 1 }
    }

    if day >= 2 { made.current.push(Truth { weighings, slots }) }
  }

  made
}

// The herd has an animal for each of the starts with each number below `count`.
fn check_herd(starts: [Label], count: Size, typing: Typing) {
  herd = starts.flat_map(start => List.filled_by(count, number => Label("{start}{number}")))
  is_short = each(false, true)
  var placed_count = 0
  for seed in 1..=40 {
    var made = week_of_one_herd(seed, herd)
    if is_short { made.drop_page(seed) }
    placed_count += check_true_roll(made, typing)
  }

  // The rules would also hold if nothing were ever placed.
  expect placed_count > 0
}

test "each animal gets its own weighing or goes back, if one herd is weighed again and again" {
  set_time_limit(120s)
  check_herd(["A"], each(8, 30, 200), :exact)
}

test "each animal gets its own weighing or goes back, if the roll drops capitals and zeros" {
  set_time_limit(120s)
  check_herd(["A0"], each(8, 200), :other_zeros)
}

test "each animal gets its own weighing or goes back, if different animals' tags match" {
  set_time_limit(120s)
  check_herd(["A", "a", "A0", "a00"], each(8, 50), :exact)
}

test "each animal gets its own weighing or goes back, if only zeros tell the roll's tags apart" {
  set_time_limit(120s)
  check_herd(["A", "A0", "A00"], each(8, 50), :small_letters)
}
