// The quilt itself: cloth at the back, then the threads, and the words on top.
import ../rules/family { Person }
import ../state/game
import ../state/workbench
import ../wording
import ./cloth { Outline, Pieces, Puff }
import ./geometry { Thread, corner, label_height, letter_width, letter_x, patch_size }
import ./layout { Place }

const border = 34.0

pub view Quilt(columns: Int) {
  var studied: Int? = none
  live arranged = layout.arrange(game.family, columns)
  live threads = geometry.threads(game.family, @arranged)
  live width = F64(columns) * patch_size
  live height = F64(@arranged.rows()) * patch_size

  <svg
    class="quilt"
    role="group"
    aria-label="The quilt"
    viewBox="{-border} {-border} {@width + 2.0 * border} {@height + 2.0 * border}"
  >
    <Border width={@width} height={@height}/>
    // The inner drawing cuts off the half patches at the ends of the rows.
    <svg width={@width} height={@height} aria-hidden="true">
      for place in @arranged.spare() key place { <Spare place={place}/> }
      for id, place in @arranged.places key id {
        <g transform={move_to(place)}>
          <g class="sewn"><Pieces design={cloth.design_for(game.family.people[id])}/><Puff/></g>
          <rect
            class="veil"
            class.drawn={workbench.is_barred(id)}
            width={patch_size}
            height={patch_size}
          />
        </g>
      }
    </svg>
    // The pale edges all go under the plain threads, so that one doesn't cut another where they
    // meet.
    for thread in @threads if thread.heirloom is none { <path class="plain-edge" d={thread.path}/> }
    for thread in @threads if thread.heirloom is none {
      <path class="plain-thread" class.studied={@studied == thread.to.person} d={thread.path}/>
    }
    for thread in @threads if thread.heirloom is not none { <HeirloomThread thread={thread}/> }
    for thread in geometry.loose_ends(game.family, @arranged, @threads) {
      <g class="loose"><HeirloomThread thread={thread}/></g>
    }
    for id, place in @arranged.places key id {
      <Patch id={id} place={place} on.study={@studied = if value { id } else { none }}/>
    }
  </svg>
}

fn move_to(place: Place) -> Text { "translate({corner(place).x} {corner(place).y})" }

// The part of a patch that can be pressed. Resting on it brings out the threads of all its letters.
view Patch(id: Int, place: Place, on.study: Bool) {
  person = game.family.people.get(id) else return

  <g
    id="person-{id}"
    class="patch"
    class.barred={workbench.is_barred(id)}
    transform={move_to(place)}
    role="button"
    tabindex="0"
    aria-label={wording.introduce(game.family, id)}
    aria-pressed={workbench.is_chosen(id)}
    on.click={workbench.choose(id)}
    on.keydown.enter.prevent={workbench.choose(id)}
    on.keydown.space.prevent={workbench.choose(id)}
    on.pointerenter={on.study(true)}
    on.pointerleave={on.study(false)}
    on.focus={on.study(true)}
    on.blur={on.study(false)}
  >
    <rect width={patch_size} height={patch_size} fill="transparent"/>
    <rect class="frame" x="3" y="3" width={patch_size - 6.0} height={patch_size - 6.0} rx="6"/>
    <rect class="tacking" x="3" y="3" width={patch_size - 6.0} height={patch_size - 6.0} rx="6"/>
    <Label person={person}/>
  </g>
}

// A spare place is bare muslin until the quilt is finished, and then it's pieced like the rest.
view Spare(place: Place) {
  design = cloth.filler(place.row * 7 + (place.column + 1) / 2)

  <g transform={move_to(place)}>
    <rect class="muslin" width={patch_size} height={patch_size}/>
    <Outline block={design.block}/>
    <g opacity="0.55"><Puff/></g>
    if game.family.is_finished() {
      <g class="sewn filler" style.animation-delay="{500 + place.row * 140 + place.column * 70}ms">
        <Pieces design={design}/>
        <rect class="wash" width={patch_size} height={patch_size}/>
        <Puff/>
      </g>
    }
  </g>
}

// A sawtooth edge runs along each side, inside a stitched binding.
view Border(width: F64, height: F64) {
  <rect
    class="binding"
    x={-border}
    y={-border}
    width={width + 2.0 * border}
    height={height + 2.0 * border}
    rx="12"
  />
  <path class="teeth" d={teeth(width)}/>
  <path class="teeth" d={teeth(height)} transform="translate({width} 0) rotate(90)"/>
  <path class="teeth" d={teeth(width)} transform="translate({width} {height}) rotate(180)"/>
  <path class="teeth" d={teeth(height)} transform="translate(0 {height}) rotate(270)"/>
  <rect class="hem" x="-27" y="-27" width={width + 54.0} height={height + 54.0} rx="7"/>
}

fn teeth(length: F64) -> Text {
  "M0 -3" + "l16 -16l16 16".repeat((length / 32.0).to_int_clamped(0, 1000)) + "z"
}

view HeirloomThread(thread: Thread) {
  heirloom = thread.heirloom else return

  <g class="thread heirloom-{heirloom}">
    <path class="edge" d={thread.path} pathLength="1"/>
    <path class="strand" d={thread.path} pathLength="1"/>
    <path class="twist" d={thread.path}/>
  </g>
}

view Label(person: Person) {
  size = person.word.size
  pitch = letter_width(size)
  width = geometry.label_width(size)
  (left, top) = ((patch_size - width) / 2.0, (patch_size - label_height) / 2.0)

  <rect class="label" x={left} y={top} width={width} height={label_height} rx="5"/>
  <rect
    class="label-hem"
    x={left + 3.0}
    y={top + 3.0}
    width={width - 6.0}
    height={label_height - 6.0}
    rx="3"
  />
  for position, letter in person.letters key position {
    x = letter_x(position, size)
    if letter.heirloom is some(heirloom) {
      <rect
        class="treasure heirloom-{heirloom}"
        x={x - pitch / 2.0 + 0.4}
        y="65"
        width={pitch - 0.8}
        height="30"
        rx="6"
      />
    }
    <text
      class.treasured={letter.heirloom is not none}
      x={x}
      y="80"
      dy="0.34em"
      font-size={pitch * 0.62 + 6.5}
    >
      {letter.capital()}
    </text>
  }
}
