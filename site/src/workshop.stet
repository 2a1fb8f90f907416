// The dialog in which a family is made: first its names, and then what the game chose for it.
import unicode
import widgets/dialog { Dialog }
import ./rules/founders { Name, longest_name, longest_riddle }
import ./rules/letters { Heirloom, Letter, heirloom_count, heirlooms }
import ./rules/patterns { Pattern }
import ./state/making
import ./table/legend { Outline }
import ./table/tile { Tile }
import ./wording

pub view Workshop(on.close, on.start) {
  fn close() {
    making.go_back()
    on.close()
  }

  <Dialog class="workshop" aria-labelledby="workshop" on.close={close()}>
    if making.found is some(found) {
      <Preview pattern={found.pattern} on.start={on.start()}/>
    } else {
      <Names on.cancel={close()}/>
    }
  </Dialog>
}

view Names(on.cancel) {
  <h2 id="workshop">"Make a family"</h2>
  <p>"Name four ancestors. Each one’s heirloom is its first letter, until you tap another."</p>
  <form on.submit={making.search()}>
    <Field
      label="Surname"
      ancestor={none}
      typed={making.surname}
      on.type={making.set_surname(value)}
    />
    for at in heirlooms {
      name = making.names[at]
      <div>
        <Field
          label="Ancestor {at + 1}"
          ancestor={at}
          typed={name.typed}
          on.type={making.set_name(at, value)}
        />
        if name.is_letters() and 0 < name.word().size <= longest_name {
          <Heirlooms at={at} name={name}/>
        }
      </div>
    }
    if making.refusal is some(refusal) {
      <p id="no-family" class="alert warning" role="alert">
        {wording.no_family(refusal, making.names)}
      </p>
    }
    <footer>
      <button type="button" on.click={on.cancel()}>"Cancel"</button>
      <button class="primary" aria-busy={making.search.running}>
        if making.search.running { "Looking for a way…" } else { "Make the family" }
      </button>
    </footer>
  </form>
}

view Field(label: Str, ancestor: Int?, typed: Str, on.type: Text) {
  live fault = making.faults.first_where(it => it.ancestor() == ancestor)
  id = making.field_for(ancestor)

  <div class="field">
    <label>
      {label}
      <input
        id={id}
        autofocus={ancestor is none}
        autocomplete="off"
        spellcheck="false"
        aria-invalid={@fault is not none}
        aria-describedby="fault-{id}"
        value={typed}
        on.input={on.type(value)}
      />
    </label>
    if @fault is some(fault) {
      <p id="fault-{id}" class="fault danger" role="alert">{wording.fault(fault, making.names)}</p>
    }
  </div>
}

// These are radio buttons, so that each name is one stop for Tab, and the arrows move its heirloom.
view Heirlooms(at: Heirloom, name: Name) {
  shown = name.word().upper_ascii()

  <div class="letters" role="radiogroup" aria-label="The heirloom of {shown}">
    for position, byte in name.word().bytes key position {
      letter = Letter { byte, heirloom: if position == name.heirloom { at } else { none } }
      <label>
        <input
          type="radio"
          name="heirloom-{at}"
          aria-label="{letter.capital()}, letter {position + 1} of {shown}"
          checked={position == name.heirloom}
          on.change={making.set_heirloom(at, position)}
        />
        <Tile letter={letter}/>
      </label>
    }
  </div>
}

view Preview(pattern: Pattern, on.start) {
  live people = pattern.start().people.map(wording.name)

  <h2 id="workshop" tabindex="-1" autofocus>"The {pattern.surname} family is ready"</h2>
  <form on.submit={if making.start_sewing() { on.start() }}>
    <p class="offered">"{wording.listed(@people[heirloom_count..])} are waiting to marry in."</p>
    <p class="par"><strong>"Par {pattern.par()}. "</strong>"Family legend tells of this child:"</p>
    <Outline pattern={pattern}/>
    if making.riddle is some(text) {
      <Riddle legend={pattern.legend} text={text}/>
    } else {
      <p class="offer">
        <button type="button" on.click={making.write_riddle("")}>"Write a riddle"</button>
        <small class="muted">"This shows you the word. It doesn’t count as a hint."</small>
      </p>
    }
    <footer>
      <button type="button" on.click={making.go_back()}>"Change the names"</button>
      <button class="primary">"Start sewing"</button>
    </footer>
  </form>
}

view Riddle(legend: Str, text: Str) {
  spare = longest_riddle - unicode.grapheme_count(text)

  <div class="field">
    <label>
      "A riddle for {legend.upper_ascii()}"
      <input
        id={making.riddle_field}
        autofocus
        autocomplete="off"
        aria-invalid={spare < 0}
        aria-describedby="riddle-room"
        value={text}
        on.input={making.write_riddle(value)}
      />
    </label>
    if spare < 0 {
      <p id="riddle-room" class="fault danger" role="alert">
        "Shorten the riddle to {longest_riddle} characters. It has {-spare} too many."
      </p>
    } else {
      <small id="riddle-room" class="muted">
        "{spare.with_noun("character", "characters")} left"
      </small>
    }
  </div>
}
