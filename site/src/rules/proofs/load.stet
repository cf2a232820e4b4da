// How the room on a stick compares with the room that an entry needs.
part of load

proof fn missing_parts_fit(load: Load, entry: Size, missing: Set<Size>) {
  require every at in missing { load.outline.goes_with(at, entry) and not load.holds(at) }
  claim if load.has_place_for(entry) {
    missing.keys().sum(at => space_at(load.outline.value, load.stick, at)) <= load.room()
  }

  (outline, stick) = (load.outline.value, load.stick)
  both = load.held.keys() + missing.keys()
  space_of_list(outline, stick, both)
  less_space(outline, stick, at => is_among(at, both), at => load.would_hold(at, entry))
}

// Adding to a stick never makes a place for something that had none.
pub proof fn no_new_places(later: Load, earlier: Load, entry: Size) {
  require later.grew_from(earlier)
  claim if later.has_place_for(entry) { earlier.has_place_for(entry) }

  less_space(
    later.outline.value,
    later.stick,
    at => earlier.would_hold(at, entry),
    at => later.would_hold(at, entry),
  )
}
