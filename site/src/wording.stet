// The sentences that explain a plan.
import ./rules/library { root }
import ./rules/names { flaw_in }
import ./rules/plan { Plan, Reason }
import ./rules/tally { Tally, cut_count }
import ./sizes

pub fn why_left_out(plan: Plan, file: Size, reason: Reason) -> Text {
  entries = plan.outline.library.entries
  match reason {
    :no_sticks => "There are no sticks yet."
    :too_large(space) => "{needs(plan, file, space)}, which is more than any stick holds."
    :no_room(space) => "{needs(plan, file, space)}, and {shortage(plan, space)}."
    :refused(obstacle) => match obstacle.objection {
      :over_fat32_limit => "{entries[obstacle.entry].name()} is over FAT32's limit of 4 GiB. It needs a large stick in exFAT or NTFS."
      :crowded_folder => "The folder “{entries[obstacle.entry].name()}” has more names than FAT32 can hold. It needs a stick in exFAT or NTFS."
      :awkward_name => why_awkward(entries[obstacle.entry].name())
      :clash(id, stranger) => "On {name_of_stick(plan, id)}, “{entries[obstacle.entry].path}” would clash with the stranger “{stranger}”.{no_other(plan)}"
      :filled_by_strangers(id) => "Strangers fill {name_of_stick(plan, id)}.{no_other(plan)}"
    }
  }
}

fn name_of_stick(plan: Plan, id: Size) -> Text {
  plan.loads.first_where(load => load.stick.id == id)?.stick.name else panic("no stick has that id")
}

fn no_other(plan: Plan) -> Str {
  if plan.loads.size > 1 { " No other stick has a place for it." } else { "" }
}

// A name with no flaw of its own is refused for its neighbor's sake.
fn why_awkward(name: Str) -> Text {
  why: Text = match flaw_in(name) {
    none | some(:forbidden_character) =>
      `It has one of " * : < > ? |, or differs from another only by case.`
    some(:ends_in_dot) => "It ends in a dot."
    some(:ends_in_space) => "It ends in a space."
    some(:device(stem)) => "Windows keeps “{stem}” for a device."
  }

  "A stick can't store the name “{name}”. {why}"
}

// Among mismatched sticks, the one with the most room may be one that can't use it for this file.
fn shortage(plan: Plan, space: Int) -> Text {
  most_room = plan.all_sticks().map(number => plan.room(number)).max() else 0
  if most_room < space { return "no stick has more than {sizes.show(most_room)} free" }

  // NTFS may have the same blocks as another stick, and still need more for its records.
  has_ntfs = plan.all_sticks()
    .any(number => plan.loads[number].stick.format == :ntfs and plan.room(number) >= space)
  cause = if has_ntfs { "would need more room for it" } else { "has blocks that are too large" }
  "any stick with that much free either can't store it or {cause}"
}

fn needs(plan: Plan, file: Size, space: Int) -> Text {
  outline = plan.outline
  anchor = outline.anchor(file)
  folder = outline.library.entries[anchor].name()
  subject = if anchor == file {
    "It"
  } else if outline.is_marked_whole(anchor) {
    "“{folder}” is kept whole and"
  } else {
    "The index of “{folder}”"
  }

  has_index = outline.library.folders_above(anchor).any(at => outline.has_index(at))
  "{subject} needs {sizes.show(space)}{company(has_index, plan.note_room() > 0)}"
}

table company(has_index: Bool, has_note: Bool) -> Str {
  false | false => ""
  true  | false => " with index files"
  false | true  => " with the note"
  true  | true  => " with index files and the note"
}

// What could be done about the files that are left out.
pub fn advice(plan: Plan) -> Text {
  remedies = Set.of(plan.left_out.map((_, reason) => remedy_for(reason)))
  Remedy.all.filter(remedy => remedies.has(remedy)).map(remedy => remedy.sentence).join(" ")
}

table Remedy   | sentence: Str {
  add_stick    | "You could add a stick."
  make_room    | "You could add a stick, skip a folder that matters less, or let a whole one be cut."
  rename       | "Where a stick can't store a name, rename that file or folder."
  other_format | "For what's over FAT32's limit, use a stick in another format, such as exFAT or NTFS."
  clear        | "Where strangers are in the way, move them off the stick and check it again, or use another stick."
}

fn remedy_for(reason: Reason) -> Remedy {
  match reason {
    :no_sticks => :add_stick
    :too_large(_) | :no_room(_) => :make_room
    :refused(obstacle) => match obstacle.objection {
      :awkward_name => :rename
      :over_fat32_limit | :crowded_folder => :other_format
      :clash(_, _) | :filled_by_strangers(_) => :clear
    }
  }
}

pub fn verdict(plan: Plan, totals: Tally) -> Text {
  carried =
    "{sizes.show(totals.carried_bytes())} on {plan.holders(root).size.with_noun("stick", "sticks")}"
  cuts = "{cut_count(plan).with_noun("folder", "folders")} cut"
  if totals.repeated_bytes() == 0 { return "{carried} · {cuts}" }
  "{carried} · {cuts} · {sizes.show(totals.repeated_bytes())} of repeated indexes"
}
