// How to play.
import icons { Icon }
import widgets/dialog { Dialog }
import ./rules/dictionary
import ./rules/family { most_births }
import ./rules/founders { longest_name, shortest_name }
import ./rules/letters { Letter }
import ./table/tile { Tile }

pub view Help() {
  var is_open = false

  <button class="ghost" aria-label="How to play" on.click={@is_open = true}>
    <Icon name={icons.circle_question_mark}/><span class="wide-only">"How to play"</span>
  </button>
  if @is_open {
    <Dialog class="help" aria-labelledby="help" on.close={@is_open = false}>
      <h2 id="help" tabindex="-1" autofocus>"How to play"</h2>
      <p>
        "Each of the four ancestors has one treasured letter. Pass those heirlooms down until "
        "one last child carries them all."
      </p>
      <div
        class="example"
        role="img"
        aria-label="JOLT and KITE can have JOKE, who inherits J and K"
      >
        <Example word="Jolt"/>"+"<Example word="Kite"/>"→"<Example word="JoKe"/>
      </div>
      <Rules/>
      <OwnFamilies/>
      <footer><button class="primary" on.click={@is_open = false}>"Start sewing"</button></footer>
    </Dialog>
  }
}

view Rules() {
  <ul>
    <li>
      <strong>"Pick two parents and spell their child. "</strong>
      "Use only their letters, each one once at most, and at least two from each parent. Words have "
      "{dictionary.shortest_word} to {dictionary.longest_word} letters."
    </li>
    <li>
      <strong>"What isn’t passed on is lost to that branch, "</strong>
      "so keep the plain letters that you’ll need later too. If a letter could come from either "
      "parent, the game picks the legal way that keeps the most heirlooms."
    </li>
    <li>
      <strong>"Newcomers marry in with fresh letters. "</strong>
      "A plain letter never counts as an heirloom, even if it looks the same."
    </li>
    <li>
      <strong>"Close relatives never pair up. "</strong>
      "That’s anyone in your direct line, and anyone as near as a first cousin or a great-aunt."
    </li>
    <li>
      <strong>"Threads run from parent to child. "</strong>
      "The colored ones are heirlooms, and the thin brown ones are plain letters. A thread goes "
      "round any word that it only passes."
    </li>
    <li>
      <strong>"There’s cloth for {most_births} children, "</strong>
      "and unpicking is free. Finish within par and without hints for a blue ribbon. Do just one "
      "of those for a red ribbon, or neither for a white one."
    </li>
    <li>
      <strong>"Respell gives any child another word, "</strong>
      "without unpicking the rest. Press it, pick the child, and spell the new word from the same "
      "parents. It uses no cloth, and isn’t a hint. The patch’s own children still need their "
      "letters, and only the last child may carry all four heirlooms."
    </li>
  </ul>
}

view OwnFamilies() {
  <h3>"A family of your own"</h3>
  <ul>
    <li>
      <strong>"Make a family, in the pattern book. "</strong>
      "Give a surname, and four different ancestors of {shortest_name} to {longest_name} letters. "
      "Each one’s heirloom is its first letter until you tap another, and the four must differ. The "
      "game chooses the newcomers, the legend and the par. If it finds no way, try other heirlooms."
    </li>
    <li>
      <strong>"Write a riddle "</strong>
      "for the legend before you start sewing, if you like. That shows you the word, but isn’t a hint."
    </li>
    <li>
      <strong>"Your families "</strong>
      "are kept in the book, in this browser. They win ribbons too, which aren’t counted with the "
      "book’s own. The bin beside one removes it, with its quilt and its ribbon."
    </li>
    <li>
      <strong>"Share "</strong>
      "copies a link to the open family. It adds the family to the book of whoever opens it, "
      "without your patches, hints or ribbon."
    </li>
  </ul>
}

// The capitals are the heirlooms.
view Example(word: Str) {
  <span class="word">
    for position, byte in word.bytes key position {
      <Tile
        letter={Letter {
          byte,
          heirloom: if byte == 'J' { 0 } else if byte == 'K' { 1 } else { none },
        }}
      />
    }
  </span>
}
