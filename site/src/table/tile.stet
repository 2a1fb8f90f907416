// Letters as small squares of cloth, for use outside the quilt.
import ../rules/letters { Letter }

pub view Tile(letter: Letter, ...span) {
  <span
    class="tile heirloom-{letter.heirloom else 9}"
    class.treasured={letter.heirloom is not none}
    ...
  >
    {letter.capital()}
  </span>
}
