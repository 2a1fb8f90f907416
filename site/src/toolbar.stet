// The row under the quilt: how much cloth has been used, ways to get unstuck, and Share.
import icons { Icon }
import ./rules/family { most_births }
import ./share { Share }
import ./state/game

pub view Toolbar() {
  live births = game.family.births()
  live par = game.pattern.par()
  live is_new = @births == 0 and not game.progress.had_help

  <div class="toolbar">
    <div class="cloth">
      <span class="squares" aria-hidden="true">
        for square in 0..most_births {
          <span class.used={square < @births} class.spare={square >= @par}></span>
        }
      </span>
      <span class="count">"{@births} of {most_births} patches sewn · par {@par}"</span>
    </div>
    <button
      class="ghost"
      disabled={game.family.why_closed() is not none}
      on.click={game.give_hint()}
    >
      <Icon name={icons.lightbulb}/>"Hint"
    </button>
    <button class="ghost" disabled={@births == 0} on.click={game.unpick()}>
      <Icon name={icons.scissors}/>"Unpick"
    </button>
    <button
      id={game.respell_button}
      class="ghost"
      disabled={@births == 0}
      on.click={game.begin_respelling()}
    >
      <Icon name={icons.pencil}/>"Respell"
    </button>
    <button class="ghost" disabled={@is_new} on.click={game.start_over()}>
      <Icon name={icons.rotate_ccw}/>"Start over"
    </button>
    <Share/>
  </div>
}
