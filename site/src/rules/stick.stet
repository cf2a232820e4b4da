// A memory stick, and the room that things take up on it.
//
// A record knows a stick by its `id`, which never changes. A job or a plan knows it by its
// `number`, which is its position in their lists. An entry's position in the library is called
// `at`.
import json { Json }
import ../listing/listing { FilePath, Listing }
import ../sizes { ByteCount }
import ./library { Entry }
import ./outline { Notes, Outline }
import ./strangers { Strangers, no_strangers }

pub table Format | label: Str    | summary: Str {
  fat32          | "FAT32"       | "How most sticks up to 32 GB come. It can't hold a file of 4.3 GB (4 GiB) or more."
  exfat          | "exFAT"       | "How larger sticks come. Even a tiny file takes up 32 KiB or more."
  ntfs           | "NTFS"        | "Usual on external disks. Files are rounded up to 4 KiB, and each takes 1 KiB more."
  exact          | "Exact sizes" | "Files count just as they're listed, with nothing added for the file system."
}

pub Format is Json

pub data Stick {
  key id: Size,
  name: Text,
  // The room that the library may use.
  capacity: ByteCount,
  format: Format,
  // The size of the whole stick, as it's printed on it.
  label: ByteCount? = none,
  // It's lent out now, so its lists have to wait. Planning goes by a Job's `were_away` instead.
  is_away: Bool = false,
  // There may be many, so a project saves them apart, and only a plan's sticks have them here.
  strangers: Frozen<Strangers> = no_strangers,
} where (label else capacity) >= capacity, "must have a label that's at least its capacity"

pub Stick is Json { skip strangers }

pub fn Stick.with_strangers(self, files: Listing) -> Stick {
  Stick { ..self, strangers: Frozen.of(Strangers(files, self)) }
}

pub fn ids_away(sticks: [Stick]) -> List<Size> { sticks.filter(it => it.is_away).map(it => it.id) }

// What the strangers leave of the capacity.
pub fn Stick.room(self) -> Int { max(0, @capacity - @strangers.space) }

pub fn Stick.is_filled_by_strangers(self) -> Bool {
  not @strangers.files.is_empty() and @strangers.space >= @capacity
}

const gibibyte = 1 << 30
const largest_fat32_table = 2 << 20

// NTFS keeps a record of this size for each file and folder.
const ntfs_record = 1024

// The block size that Windows picks when it formats a stick of this size.
fn Stick.block_size(self) -> Int {
  claim result > 0

  size = @label else @capacity
  match @format {
    :fat32 if size <= 8 * gibibyte => 4096
    :fat32 if size <= 16 * gibibyte => 8192
    :fat32 if size <= 32 * gibibyte => 16_384
    :fat32 => 32_768
    :exfat if size <= 32 * gibibyte => 32_768
    :exfat => 131_072
    :ntfs => 4096
    :exact => 1
  }
}

// Documentation is often thousands of tiny pages, so rounding each up to a block adds a great deal.
pub fn Stick.space_for(self, entry: Entry) -> Int {
  claim result >= if entry.is_file() { entry.size } else { 0 }

  if @format == :exact and not entry.is_file() { 0 } else { @space_for_size(entry.size) }
}

pub fn Stick.space_for_size(self, size: Size) -> Int {
  claim result >= size

  block = @block_size()
  size.ceil_div(block) * block + if @format == :ntfs { ntfs_record } else { 0 }
}

// The blocks that are set aside for a note, which are none until room has had to be made.
pub fn Stick.space_for_notes(self, notes: Notes) -> Int {
  claim result >= notes.room()

  if notes.room() > 0 { @space_for_size(notes.room()) } else { 0 }
}

// A file takes as much of a stick, however little of that stick is given to the library.
pub proof fn room_ignores_capacity(stick: Stick, capacity: ByteCount, entry: Entry) {
  require stick.label is some(label) and capacity <= label
  claim Stick { ..stick, capacity }.space_for(entry) == stick.space_for(entry)
}

// The last two are one stick's own, and give its id.
pub type Objection =
  | over_fat32_limit
  | crowded_folder
  | awkward_name
  | clash(id: Size, stranger: FilePath)
  | filled_by_strangers(id: Size)

// Why this stick couldn't take an entry, however much room it had.
pub fn Stick.objection_to(self, outline: Outline, at: Size) -> Objection? {
  if @format != :exact and outline.awkward_names.has(at) { return :awkward_name }
  entry = outline.library.entries[at]
  if @format == :fat32 {
    if not entry.is_file() and entry.size > largest_fat32_table { return :crowded_folder }
    if entry.size >= 4 * gibibyte { return :over_fat32_limit }
  }

  if @strangers.in_the_way_of(entry) is some(stranger) { return :clash(@id, stranger) }
  if @is_filled_by_strangers() { :filled_by_strangers(@id) } else { none }
}

// Which of the style sheet's colors a stick is drawn in.
pub fn Stick.color(self) -> Int { @id % 10 }
