// The row of sticks, each showing how full it is and what it carries.
import icons { Icon }
import ../lists
import ../rules/changes { Changes }
import ../rules/stick { Stick }
import ../sizes
import ../state
import ./check_dialog { CheckDialog, StrangersDialog }
import ./stick_dialog { StickDialog }

const pieces_named = 3

pub view Shelf() {
  var edited: Size? = none
  var is_adding = false

  <section class="shelf" aria-label="Sticks">
    for number, load in state.plan.loads key load.stick.id {
      <Drive
        stick={load.stick}
        used={state.plan.used(number)}
        contents={contents_of(number)}
        changes={state.to_do[number]}
        on.edit={@edited = load.stick.id}
      />
    }
    <button class="add" on.click={@is_adding = true}>
      <Icon name={icons.plus}/>"Add a stick"
    </button>
  </section>
  if @edited is some(id) { <StickDialog edited={id} on.close={@edited = none}/> }
  if @is_adding {
    <StickDialog edited={none} on.close={@is_adding = false}/>
  }
}

view Drive(stick: Stick, used: Int, contents: Str, changes: Changes, on.edit) {
  var is_checking = false
  var is_listing_strangers = false

  // Another tab may mark the stick away while it's being checked.
  task stop_checking {
    run while stick.is_away

    @is_checking = false
  }

  strangers = stick.strangers
  whereabouts = if stick.is_away { "back" } else { "away" }

  <article class="drive color-{stick.color()}" class.away={stick.is_away}>
    <span class="plug"></span>
    <div class="case">
      <header>
        <h2>{stick.name}</h2>
        <small>{stick.format.label}</small>
        <button class="plain" aria-label="Edit {stick.name}" on.click={on.edit()}>
          <Icon name={icons.pencil}/>
        </button>
      </header>
      <div class="gauge">
        <span style.width="{percent_of(stick, used)}%"></span>
        if strangers.space > 0 {
          <span
            class="theirs"
            style.width="{percent_of(stick, stick.capacity - stick.room())}%"
          ></span>
        }
      </div>
      <p class="figures">
        <b>"{sizes.show(used + strangers.space)} of {sizes.show(stick.capacity)}"</b>
        <span>"{sizes.show(stick.room() - used)} free"</span>
      </p>
    </div>
    <p class="contents">{contents}</p>
    if stick.is_away {
      <p class="note waiting"><b>"Away."</b> " {lists.waiting(changes)}"</p>
    }
    if stick.is_filled_by_strangers() {
      <p class="note filled"><b>"Strangers fill {stick.name}, so it's given nothing."</b></p>
    }
    <div class="row">
      <button
        class="small"
        aria-label="Mark {stick.name} {whereabouts}"
        on.click={state.set_away(stick.id, not stick.is_away)}
      >
        "Mark {whereabouts}"
      </button>
      <button
        class="small"
        aria-label="Check {stick.name}"
        disabled={stick.is_away}
        on.click={@is_checking = true}
      >
        "Check"
      </button>
      if not strangers.files.is_empty() {
        <button class="link small" on.click={@is_listing_strangers = true}>
          "{strangers.files.size.with_noun("stranger", "strangers")} ({sizes.show(strangers.space)})"
        </button>
      }
    </div>
  </article>
  if @is_checking {
    <CheckDialog stick={stick} on.close={@is_checking = false}/>
  }
  if @is_listing_strangers {
    <StrangersDialog stick={stick} on.close={@is_listing_strangers = false}/>
  }
}

fn percent_of(stick: Stick, space: Int) -> Int { space * 100 / max(1, stick.capacity) }

fn contents_of(number: Size) -> Text {
  pieces = state.totals.pieces_on(state.plan, number)
  if pieces.is_empty() {
    load = state.plan.loads[number]
    if not load.held.is_empty() { return "Index files" }
    return if load.stick.strangers.files.is_empty() { "Empty" } else { "Only strangers" }
  }

  names = pieces[..min(pieces.size, pieces_named)]
    .map(at => Text(state.tree.entries[at].name()))
    .join(", ")
  if pieces.size > pieces_named { "{names} and {pieces.size - pieces_named} more" } else { names }
}
