// The three tabs under the sticks.
import widgets/tabs
import ../state
import ../wording
import ./changes_tab { ChangesTab }
import ./left_out_tab { LeftOutTab }
import ./outline_tab { OutlineTab }

pub table Section | title: Str {
  outline         | "Outline"
  changes         | "Copy and delete"
  left_out        | "Left out"
}

var shown = Section.outline

pub fn show(section: Section) { @shown = section }

pub view Sections() {
  <section>
    <div class="tab-bar">
      <tabs.Tabs
        id="sections"
        aria-label="Plan"
        items={Section.all}
        selected={@shown}
        on.select={show(value)}
      >
        view label(section) {
          count = count_in(section)
          {section.title}
          if count > 0 {
            " "
            <span class="badge" class.warning={section == :left_out}>{count.with_commas()}</span>
          }
        }
      </tabs.Tabs>
      <p class="verdict" role="status">{wording.verdict(state.plan, state.totals)}</p>
    </div>
    <tabs.Panel id="sections">
      match @shown {
        :outline => <OutlineTab/>
        :changes => <ChangesTab/>
        :left_out => <LeftOutTab/>
      }
    </tabs.Panel>
  </section>
}

fn count_in(section: Section) -> Int {
  match section {
    :outline => 0
    :changes => state.to_do_now.sum(it => it.to_copy.size + it.to_delete.size)
    :left_out => state.plan.left_out.size + state.unusable.size
  }
}
