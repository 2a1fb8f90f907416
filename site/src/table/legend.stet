// The aim of the quilt, and a riddle for one word that would meet it.
import ../rules/letters { heirlooms }
import ../rules/patterns { Pattern }
import ../state/game
import ../wording
import ./tile { Tile }

pub view Legend() {
  <section aria-labelledby="surname">
    <h2 id="surname">"The {game.pattern.surname} family"</h2>
    <p class="aim">
      "Bring {wording.treasures(game.family, heirlooms)} together in one last child. "
      "More than one word may do it, and family legend tells of this one:"
    </p>
    <Outline pattern={game.pattern}/>
    if not game.pattern.riddle.is_empty() { <p class="riddle">{game.pattern.riddle}</p> }
  </section>
}

pub view Outline(pattern: Pattern) {
  live outline = pattern.outline()

  <div
    class="outline"
    role="img"
    aria-label={@outline.map(it => it?.capital() else "blank").join(", ")}
  >
    for position, known in @outline key position {
      if known is some(letter) { <Tile letter={letter}/> } else { <span class="blank"></span> }
    }
  </div>
}
