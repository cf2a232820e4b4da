// The change from one listing to the next.
part of project

// Takes someone's own listing. If it replaces the example's, the example's marks go, and so does
// its record, which would ask them to delete files that they never had. So do its strangers,
// which were only strangers to the example.
pub fn Project.use_listing(edit self, listing: Listing, unusable: List<Problem>) {
  claim identical(@listing.value, listing) and not @setup.is_example
  claim @unusable.value == unusable
  claim identical(@setup.sticks, old @setup.sticks)
    and @setup.leaves_notes == old @setup.leaves_notes
  claim @setup.priority == :least_copying
  claim if old @keeps_plan_for(listing) { @basis() == old @basis() } else { @round is none }
  claim old @setup.is_example
    or (identical(@setup.marks, old @setup.marks)
      and has_same_files(@record.value, old @record.value)
      and identical(@strangers, old @strangers))

  keeps_plan = @keeps_plan_for(listing)
  if @is_the_example() {
    setup = Setup { sticks: @setup.sticks, leaves_notes: @setup.leaves_notes, kept_note_room: 0 }
    self = Project { ..Project.empty(), setup }
  }

  // The last round may have had nothing to do, and so was never marked as copied.
  @setup.priority = :least_copying
  @record = Frozen.of(with_dates(@record.value, @listing.value))

  @setup.is_example = false
  @listing = Frozen.of(listing)
  @unusable = Frozen.of(unusable)
  @update_round(if keeps_plan { :same_listing } else { :news })
}

// Takes the example's lists as carried out, and goes on to its second listing.
pub fn Project.skip_a_month(edit self, showing: Showing) {
  @mark_as_copied(showing)
  @listing = Frozen.of(example.next_month())
  @update_round(:news)
}

// The marks that would be lost once this listing was used. The example's aren't anyone's to lose.
pub fn Project.marks_lost_by(self, listing: Listing) -> List<Mark> {
  if @is_the_example() { [] } else { @setup.marks.lost_in(listing) }
}

// A saved project may be called the example, and yet have its owner's listing and marks.
fn Project.is_the_example(self) -> Bool {
  @setup.is_example and example.is_either_month(@listing.value)
}
