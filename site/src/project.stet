// Everything that the page remembers. What's done with it is in this module's parts, in project/,
// where rounds.stet says when a plan is kept.
import json { Json }
import ./example
import ./listing/faults { Problem }
import ./listing/listing { FilePath, Listing, folders_in, has_only_files }
import ./planning/planner { Priority, make_plan, make_room_for_notes }
import ./planning/repack { is_worth_repacking }
import ./rules/changes {
  Changes, FilesByStick, Record, has_same_files, planned_for, record_of, with_dates,
}
import ./rules/check { Check, is_clean }
import ./rules/job { Job }
import ./rules/marks { Mark, Marks }
import ./rules/outline { Notes, Outline, with_notes }
import ./rules/plan { Plan }
import ./rules/stick { Stick, ids_away }
import ./sizes { ByteCount }

part project/backup
part project/listings
part project/recording
part project/rounds
part project/settings
part project/showing

pub data Setup {
  sticks: List<Stick> = [],
  marks: Marks = Marks {},
  priority: Priority = :least_copying,
  is_example: Bool = false,
  leaves_notes: Bool = false,
  // The bytes that were set aside for each note when a stick was last marked. Working them out
  // afresh for the next plan could give another amount, and so move things for nothing.
  kept_note_room: ByteCount = 0,
}

pub Setup is Json { kept_note_room as "note_room" }

pub fn Setup.is_at_hand(self, id: Size) -> Bool {
  not @sticks.any(it => it.id == id and it.is_away)
}

// What a plan starts from, beside the listing, the marks and the sticks.
pub data Basis {
  record: Frozen<Record>,
  priority: Priority,
  // The ids of the sticks that were away. In an older project, they're the ones that are now.
  were_away: List<Size>? = none,
  // The bytes that are set aside for each note. That's more than the setup has kept if no stick has
  // been marked since room was made.
  note_room: ByteCount = 0,
}

pub Basis is Json { were_away as "away" }

// A plan that's being carried out. Planning from the new record, or for the sticks that are at hand
// now, could move things, so the old basis stands for as long as the setup does.
pub data Round {
  basis: Basis,
  setup: Setup,
  // Some stick has been recorded for the plan, or none needs to be.
  is_marked: Bool = true,
}

pub Round is Json

// The large parts are frozen, so that the steps of Undo share them.
pub data Project {
  setup: Setup,
  listing: Frozen<Listing>,
  record: Frozen<Record>,
  // The lines that were reported when the listing was read.
  unusable: Frozen<List<Problem>> = Frozen.of([]),
  round: Round? = none,
  // Other people's files on each stick. None of them is in that stick's record.
  strangers: Frozen<FilesByStick> = Frozen.of(Map()),
}

pub Project is Json { is_saved = true }

pub fn Project.empty() -> Project {
  Project { setup: Setup {}, listing: Frozen.of(Map()), record: Frozen.of(Map()) }
}

pub fn with_strangers(sticks: [Stick], strangers: FilesByStick) -> List<Stick> {
  sticks.map(stick => stick.with_strangers(strangers.get(stick.id) else Map()))
}
