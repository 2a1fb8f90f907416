// The end of a quilt: its ribbon, and the story of each heirloom.
import icons { Icon }
import ../rosette { Rosette }
import ../rules/chest { Ribbon }
import ../rules/letters { heirlooms }
import ../state/game
import ../state/pattern_book
import ../state/saving
import ../wording
import ./tile { Tile }

pub view Finale(ribbon: Ribbon) {
  live last = game.family.people.size - 1
  live heir = game.family.people[@last]

  <section class="finale" aria-labelledby="finished">
    <Rosette class="prize" ribbon={ribbon}/>
    <h2 id="finished" tabindex="-1" autofocus>"The {game.pattern.surname} quilt is finished"</h2>
    <p class="judgment">
      <strong>"A {ribbon.name} ribbon. "</strong>
      {wording.judgment(game.family.births(), game.pattern.par(), game.progress.had_help)}
    </p>
    <div class="heir" role="img" aria-label={wording.name(@heir)}>
      for position, letter in @heir.letters key position { <Tile letter={letter}/> }
    </div>
    if @heir.word != game.pattern.legend {
      <p class="riddle">
        "Legend spoke of {game.pattern.legend.upper_ascii()}, but this family found its own way."
      </p>
    } else if not game.pattern.riddle.is_empty() {
      <p class="riddle">{game.pattern.riddle}</p>
    }
    <ul class="descents" aria-label="How each heirloom came down">
      for heirloom in heirlooms {
        bearers =
          game.family.descent(@last, heirloom).map(id => wording.name(game.family.people[id]))
        <li>
          <Tile letter={game.family.treasure(heirloom)}/>
          <span class="line">{bearers.join(" → ")}</span>
        </li>
      }
    </ul>
    if saving.cedar_chest.next_unwon(game.pattern) is none {
      <p>"Every quilt in the pattern book has won a ribbon. Well sewn!"</p>
    }
    <div class="buttons">
      <button on.click={Window.print()}><Icon name={icons.printer}/>"Print"</button>
      if saving.cedar_chest.next_unwon(game.pattern) is some(next) {
        <button
          class="primary"
          on.click={
            pattern_book.open(next)
            Window.focus("person-0")
          }
        >
          "On to the {next.surname} family"
        </button>
      }
    </div>
  </section>
}
