// The row under the quilt: how much cloth has been used, ways to get unstuck, and Share.
import icons { Icon }
import ./rules/family { most_births }
import ./share { Share }
import ./state/game
import ./state/hinting
import ./state/moves
import ./state/workbench

pub view Toolbar() {
  live births = game.family.births()
  live par = game.pattern.par()
  live is_new = @births == 0 and not game.progress.had_help

  <div class="toolbar">
    <div class="cloth">
      <span class="squares" aria-hidden="true">
        for square in 0..most_births {
          <span class.used={square < @births} class.spare={square >= @par}></span>
        }
      </span>
      <span class="count">"{@births} of {most_births} patches sewn · par {@par}"</span>
    </div>
    <button
      class="ghost"
      disabled={game.family.why_closed() is not none}
      on.click={hinting.give_hint()}
    >
      <Icon name={icons.lightbulb}/>"Hint"
    </button>
    <button class="ghost" disabled={@births == 0} on.click={moves.unpick()}>
      <Icon name={icons.scissors}/>"Unpick"
    </button>
    <button
      id={workbench.respell_button}
      class="ghost"
      disabled={@births == 0}
      on.click={workbench.begin_respelling()}
    >
      <Icon name={icons.pencil}/>"Respell"
    </button>
    <button class="ghost" disabled={@is_new} on.click={moves.start_over()}>
      <Icon name={icons.rotate_ccw}/>"Start over"
    </button>
    <Share/>
  </div>
}
