// Reads the listings of the library and of what A and B hold, with empty lines between them. The
// arguments are "script" or "note", a stick's number, and B's name in the recorded notes and in the
// planned ones, where "" means that the box is off. Prints that stick's Linux script, or its note.
import io
import ../../site/src/listing/reading { read_listing }
import ../../site/src/planning/planner { make_plan }
import ../../site/src/rules/changes { Record, changes_for, record_of }
import ../../site/src/rules/job { Job }
import ../../site/src/rules/library { Library }
import ../../site/src/rules/marks { Marks }
import ../../site/src/rules/outline { Outline, with_notes }
import ../../site/src/rules/stick { Stick }
import ../../site/src/scripts { script }

fn job_for(outline: Frozen<Outline>, name: Str) -> Job {
  first = Stick { id: 0, name: "A", capacity: 1_000_000, format: :exact }
  sticks: List<Stick> = [first, Stick { ..first, id: 1, name }]
  Job(with_notes(outline, if name == "" { :off } else { :on(0) }), sticks)
}

fn main() {
  [wanted, digit, name_before, name_now] = Env.args() else panic("give four arguments")
  number = digit.to_int() else panic("give a stick's number")
  input = io.read_stdin().utf8_lossy()
  listings = input.split_text("\n\n").list().map(text => read_listing(text).files)
  outline = Frozen.of(Outline(Frozen.of(Library(listings[0])), Marks {}))
  held: Record = Map.of([0, 1], id => (id, listings[id + 1]))
  record = record_of(make_plan(job_for(outline, name_before), held))
  plan = make_plan(job_for(outline, name_now), record)
  if wanted == "note" {
    Console.print(plan.notes[number]?.text else panic("that stick has no note"))
  } else {
    Console.print(
      script(:posix, number, plan.sticks(), changes_for(plan, record), listings[0], record)
    )
  }
}
