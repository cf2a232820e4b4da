// The row of sticks, each showing how full it is and what it carries.
import icons { Icon }
import ../lists
import ../rules/changes { Changes }
import ../rules/stick { Stick }
import ../sizes
import ../state
import ./stick_dialog { StickDialog }

const pieces_named = 3

pub view Shelf() {
  var edited: Size? = none
  var is_adding = false

  <section class="shelf" aria-label="Sticks">
    for number, load in state.plan.loads key load.stick.id {
      <Drive
        stick={load.stick}
        used={load.used}
        contents={contents_of(number)}
        changes={state.to_do[number]}
        on.edit={@edited = load.stick.id}
      />
    }
    <button class="add" on.click={@is_adding = true}>
      <Icon name={icons.plus}/>"Add a stick"
    </button>
  </section>
  if @edited is some(id) { <StickDialog edited={id} on.close={@edited = none}/> }
  if @is_adding {
    <StickDialog edited={none} on.close={@is_adding = false}/>
  }
}

view Drive(stick: Stick, used: Int, contents: Str, changes: Changes, on.edit) {
  whereabouts = if stick.is_away { "back" } else { "away" }

  <article class="drive color-{stick.color()}" class.away={stick.is_away}>
    <span class="plug"></span>
    <div class="case">
      <header>
        <h2>{stick.name}</h2>
        <small>{stick.format.label}</small>
        <button class="plain" aria-label="Edit {stick.name}" on.click={on.edit()}>
          <Icon name={icons.pencil}/>
        </button>
      </header>
      <div class="gauge"><span style.width="{used * 100 / max(1, stick.capacity)}%"></span></div>
      <p class="figures">
        <b>"{sizes.show(used)} of {sizes.show(stick.capacity)}"</b>
        <span>"{sizes.show(stick.capacity - used)} free"</span>
      </p>
    </div>
    <p class="contents">{contents}</p>
    if stick.is_away { <p class="note waiting"><b>"Away."</b> " {lists.waiting(changes)}"</p> }
    <div class="row">
      <button
        class="small"
        aria-label="Mark {stick.name} {whereabouts}"
        on.click={state.set_away(stick.id, not stick.is_away)}
      >
        "Mark {whereabouts}"
      </button>
    </div>
  </article>
}

fn contents_of(number: Size) -> Text {
  pieces = state.totals.pieces_on(state.plan, number)
  if pieces.is_empty() {
    return if state.plan.loads[number].held.is_empty() { "Empty" } else { "Index files" }
  }

  names = pieces[..min(pieces.size, pieces_named)]
    .map(at => Text(state.tree.entries[at].name()))
    .join(", ")
  if pieces.size > pieces_named { "{names} and {pieces.size - pieces_named} more" } else { names }
}
