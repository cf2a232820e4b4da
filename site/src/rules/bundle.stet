// What a stick would make of some entries that have to go together.
import ./load { space_at }
import ./outline { Outline }
import ./stick { Objection, Stick }

pub data Obstacle { entry: Size, objection: Objection }

pub data Bundle { space: Int = 0, obstacle: Obstacle? = none }

pub fn Bundle.new(outline: Outline, stick: Stick, at: Size) -> Bundle {
  require at < outline.size()
  claim result.sums_up(outline, stick, part => part == at)

  obstacle = stick.objection_to(outline, at).map(objection => Obstacle { entry: at, objection })
  proof space_of_one(outline, stick, at)
  Bundle { space: space_at(outline, stick, at), obstacle }
}

pub fn Bundle.add(edit self, other: Bundle) {
  @space += other.space
  if other.obstacle is some(it) and weight(it.objection) > weight(@obstacle?.objection) {
    @obstacle = it
  }
}

// A name counts before FAT32's limits, since a stick in another format wouldn't store it either.
// Strangers count last, since clearing them off helps only if nothing else is in the way.
table weight(objection: Objection?) -> Int {
  none                          => 0
  some(:filled_by_strangers(_)) => 1
  some(:clash(_, _))            => 2
  some(:over_fat32_limit)       => 3
  some(:crowded_folder)         => 4
  some(:awkward_name)           => 5
}

// The space is that of all the parts, and the obstacle is the worst that any of them meets.
pub spec fn Bundle.sums_up(self, outline: Outline, stick: Stick, is_part: fn(Int) -> Bool) -> Bool {
  entries = outline.library.entries
  @space == space_of(outline, stick, is_part)
    and (every at in 0..entries.size {
      if is_part(at) {
        weight(stick.objection_to(outline, at)) <= weight(@obstacle?.objection)
      }
    })
    and if @obstacle is some(it) {
      it.entry < entries.size
        and is_part(it.entry)
        and stick.objection_to(outline, it.entry) == it.objection
    }
}

// The room that the parts take up on a stick.
pub spec fn space_of(outline: Outline, stick: Stick, is_part: fn(Int) -> Bool) -> Int {
  range_list(0, outline.size()).sum(at => space_if(is_part(at), outline, stick, at))
}

spec fn space_if(counts: Bool, outline: Outline, stick: Stick, at: Int) -> Int {
  if counts and 0 <= at < outline.roles.size { space_at(outline, stick, at) } else { 0 }
}

proof fn space_of_one(outline: Outline, stick: Stick, at: Size) {
  require at < outline.size()
  claim space_of(outline, stick, part => part == at) == space_at(outline, stick, at)

  all = range_list(0, outline.size())
  sum_differs_at(all, at, it => space_if(it == at, outline, stick, it), _ => 0)
}

// Two sets of parts that don't overlap take up the sum of their spaces.
pub proof fn spaces_add(
  outline: Outline,
  stick: Stick,
  one: fn(Int) -> Bool,
  other: fn(Int) -> Bool,
  both: fn(Int) -> Bool,
) {
  require every at in 0..outline.size() {
    both(at) == (one(at) or other(at)) and not (one(at) and other(at))
  }

  claim space_of(outline, stick, both)
    == space_of(outline, stick, one) + space_of(outline, stick, other)
}

pub proof fn same_space(
  outline: Outline,
  stick: Stick,
  one: fn(Int) -> Bool,
  other: fn(Int) -> Bool,
) {
  require every at in 0..outline.size() { one(at) == other(at) }
  claim space_of(outline, stick, one) == space_of(outline, stick, other)
}

pub proof fn less_space(
  outline: Outline,
  stick: Stick,
  fewer: fn(Int) -> Bool,
  more: fn(Int) -> Bool,
) {
  require every at in 0..outline.size() {
    if fewer(at) { more(at) }
  }

  claim space_of(outline, stick, fewer) <= space_of(outline, stick, more)
}

pub proof fn space_of_list(outline: Outline, stick: Stick, parts: [Size]) {
  require parts.all_distinct(at => at) and every at in parts { at < outline.size() }
  claim parts.sum(at => space_at(outline, stick, at))
    == space_of(outline, stick, at => is_among(at, parts))
  decreases parts.size

  if parts.last() is some(last) {
    others = parts[..parts.size - 1]
    space_of_list(outline, stick, others)
    space_of_one(outline, stick, last)
  }
}

pub spec fn is_among(at: Int, parts: [Size]) -> Bool {
  any part in parts { part == at }
}
