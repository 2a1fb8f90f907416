// Where a child is spelled: one parent above, the other below, and threads from both.
import icons { Icon }
import ../quilt/geometry { Point }
import ../rules/dictionary { longest_word }
import ../rules/draft { Draft }
import ../rules/family { most_births }
import ../rules/letters { Pool }
import ../state/game
import ../state/moves
import ../state/workbench
import ../wording
import ./ideas { Ideas }
import ./tile { Tile }

// The size of the drawing between two rows of letters, in its own units.
const letter_pitch = 40.0
const band_width = letter_pitch * F64(longest_word)
const band_height = 34.0

pub view Bench() {
  <section id="bench" class="bench" aria-label="Sewing bench">
    if workbench.pool is some(pool) and workbench.review is some(review) {
      <div>
        if workbench.job is :respelling(id) {
          <h3 id="respelling">{wording.respelling(game.family, id)}</h3>
        }
        <Spelling pool={pool} review={review}/>
        <Ideas pool={pool}/>
      </div>
    } else if workbench.job is :picking {
      <Picking/>
    } else if game.family.births() >= most_births {
      <OutOfCloth/>
    } else {
      <Choosing/>
    }
  </section>
}

view Choosing() {
  <div class="choosing">
    if workbench.parents.first() is some(id) {
      <div class="letters">
        for position, letter in game.family.people[id].letters key position {
          <Tile letter={letter}/>
        }
      </div>
      <div class="vacancy">"Now choose a partner"</div>
      <p>"Pick another patch, or let a newcomer marry in."</p>
      <button class="ghost small" on.click={workbench.cancel()}>"Choose again"</button>
    } else {
      <div class="vacancy">"First parent"</div>
      <div class="vacancy">"Second parent"</div>
      <p>"Pick two patches on the quilt, then spell their child from their letters."</p>
    }
  </div>
}

view Picking() {
  <div class="choosing picking">
    <div class="vacancy" role="status">"Pick a child to respell"</div>
    <p>"It keeps its parents, and every other patch keeps its word."</p>
    <button class="ghost small" on.click={workbench.cancel()}>"Cancel"</button>
  </div>
}

view OutOfCloth() {
  <div class="choosing">
    <p>"The cloth has run out, and no child carries all four heirlooms."</p>
    <button class="primary" on.click={moves.unpick()}>"Unpick the last patch"</button>
  </div>
}

view Spelling(pool: Pool, review: Draft) {
  live is_new = workbench.job is :sewing
  live trouble = wording.snag(game.family, workbench.word, workbench.snag)

  <form on.submit={if @is_new { moves.sew() } else { moves.respell() }}>
    <ParentRow pool={pool} review={review} from={0} to={pool.split}/>
    <Band review={review} from={0} to={pool.split} is_above={true}/>
    <ChildRow review={review}/>
    <Band review={review} from={pool.split} to={pool.letters.size} is_above={false}/>
    <ParentRow pool={pool} review={review} from={pool.split} to={pool.letters.size}/>
    <p class="verdict {if @trouble is none { tone(review) } else { "danger" }}" role="status">
      {
        @trouble
          else wording.verdict(game.family, workbench.parents, workbench.word, review.verdict)
      }
      if wording.later_losses(game.family, workbench.losses) is some(warning) { " {warning}" }
    </p>
    <div class="buttons">
      <button type="button" class="ghost" on.click={workbench.cancel()}>
        if @is_new { "Choose again" } else { "Cancel" }
      </button>
      <button
        type="button"
        class="icon"
        aria-label="Delete the last letter"
        disabled={workbench.word.is_empty()}
        on.click={workbench.drop_last_letter()}
      >
        <Icon name={icons.delete}/>
      </button>
      <button
        class="primary"
        disabled={review.verdict is not :ready(_, _) or workbench.snag is not none}
      >
        if @is_new { "Sew the patch" } else { "Respell the patch" }
      </button>
    </div>
  </form>
}

fn tone(review: Draft) -> Literal {
  match review.verdict {
    :too_short | :unknown_word => "muted"
    :missing(_, _) | :needs_more_from(_) => "danger"
    :ready(_, lost) => if lost.is_empty() and workbench.losses.is_empty() {
      "success"
    } else {
      "warning"
    }
  }
}

// A parent's letters are those of the pool in `from..to`.
view ParentRow(pool: Pool, review: Draft, from: Int, to: Int) {
  <div
    class="letters parent"
    role="group"
    aria-label={if from == 0 { "First parent" } else { "Second parent" }}
  >
    for source in from..to {
      <button
        type="button"
        class="plain"
        aria-pressed={review.slots.any(slot => slot.source == source)}
        on.click={workbench.toggle_letter(source)}
      >
        <Tile letter={pool.letters[source]}/>
      </button>
    }
  </div>
}

// The field's own text is clear, and spaced so that its caret falls between the tiles behind it.
view ChildRow(review: Draft) {
  <div class="child">
    <div class="letters" aria-hidden="true">
      for position, slot in review.slots key position {
        <div class.stray={slot.source is none}><Tile letter={slot.letter}/></div>
      }
      if review.slots.is_empty() {
        <span class="prompt">"Type or tap to spell their child"</span>
      }
    </div>
    <input
      id={workbench.word_field}
      aria-label="The child’s word"
      aria-describedby={if workbench.job is :sewing { none } else { "respelling" }}
      autocomplete="off"
      autocapitalize="none"
      spellcheck="false"
      value={workbench.word}
      on.input={workbench.spell(value)}
    />
  </div>
}

view Band(review: Draft, from: Int, to: Int, is_above: Bool) {
  (parent_y, child_y) = if is_above { (0.0, band_height) } else { (band_height, 0.0) }

  <svg class="band" viewBox="0 0 {band_width} {band_height}" aria-hidden="true">
    for position, slot in review.slots key position {
      source = slot.source else continue
      if source < from or source >= to { continue }
      start = Point { x: middle(source - from, to - from), y: parent_y }
      end = Point { x: middle(position, review.slots.size), y: child_y }
      if slot.letter.heirloom is some(heirloom) {
        <path class="precious heirloom-{heirloom}" d={geometry.curve(start, end)}/>
      } else {
        <path d={geometry.curve(start, end)}/>
      }
    }
  </svg>
}

fn middle(position: Int, count: Int) -> F64 {
  band_width / 2.0 + (F64(position) - F64(count - 1) / 2.0) * letter_pitch
}
