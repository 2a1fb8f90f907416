// Help with the couple on the bench. Knowing how many words there are is free, so that nobody
// hunts for one that doesn't exist. Seeing them counts as a hint.
import icons { Icon }
import widgets/dialog { Dialog }
import ../rules/draft { Brood }
import ../rules/letters { Pool }
import ../rules/respelling
import ../state/game
import ../state/hinting
import ../state/moves
import ../state/workbench
import ../wording

pub view Ideas(pool: Pool) {
  if workbench.clue is some(step) {
    <Clue word={step.word}/>
  } else if workbench.job is :respelling(id) {
    <ForRespelling pool={pool} id={id}/>
  } else {
    <ForBirth pool={pool}/>
  }
}

view Clue(word: Str) {
  <p class="ideas clue" role="status">
    <span>{wording.clue(word)}</span>
    if workbench.word != word {
      <button class="link" on.click={hinting.give_hint()}>"Spell it for me"</button>
    }
  </p>
}

view ForBirth(pool: Pool) {
  live brood = draft.brood(pool)

  <Count brood={@brood} sentence={wording.prospects(@brood)}/>
}

view ForRespelling(pool: Pool, id: Int) {
  live choices = respelling.choices(game.family, id, draft.brood(pool))

  <Count brood={@choices.brood} sentence={wording.respelling_prospects(game.family, id, @choices)}/>
}

view Count(brood: Brood, sentence: Str) {
  var is_open = false
  live names = workbench.parents.map(id => wording.name(game.family.people[id]))

  fn show() {
    if moves.note_help() { @is_open = true }
  }

  action use(word: Text) {
    restart if running

    workbench.spell(word)
    @is_open = false

    // The field can't take the focus until the dialog has gone.
    await next_draw()
    workbench.go_to_word()
  }

  <p class="ideas">
    <span>{sentence}</span>
    if brood.size() > 0 {
      <button class="link" on.click={show()}>"Show them (a hint)"</button>
    }
  </p>
  if @is_open {
    <Dialog class="ideas-list" aria-label="Possible words" on.close={@is_open = false}>
      <header>
        <h2>"Children of {wording.listed(@names)}"</h2>
        <button class="ghost icon" aria-label="Close" on.click={@is_open = false}>
          <Icon name={icons.x}/>
        </button>
      </header>
      <WordLists brood={brood} on.pick={use(value)}/>
    </Dialog>
  }
}

view WordLists(brood: Brood, on.pick: Text) {
  if brood.is_heirloom_at_stake and not brood.keepers.is_empty() {
    <h3>"These keep every heirloom"</h3>
  }
  <Words class="keepers" words={brood.keepers} on.pick={on.pick(value)}/>
  if not brood.others.is_empty() {
    <h3>"These lose at least one heirloom"</h3>
    <Words class="others" words={brood.others} on.pick={on.pick(value)}/>
  }
}

view Words(words: [Text], on.pick: Text, ...div) {
  <div class="words" ...>
    for word in words {
      <button class="small" on.click={on.pick(word)}>{word.upper_ascii()}</button>
    }
  </div>
}
