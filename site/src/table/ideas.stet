// Help with the couple on the bench. Knowing how many words there are is free, so that nobody
// hunts for one that doesn't exist. Seeing them counts as a hint.
import icons { Icon }
import widgets/dialog { Dialog }
import ../rules/draft { Brood }
import ../rules/letters { Pool, heirlooms_in }
import ../rules/respelling
import ../state/game
import ../state/hinting
import ../state/moves
import ../state/workbench
import ../wording

pub view Ideas(pool: Pool) {
  var is_open = false
  live brood = if workbench.job is :respelling(id) {
    respelling.choices(game.family, id, draft.brood(pool))
  } else {
    draft.brood(pool)
  }

  live names = workbench.parents.map(id => wording.name(game.family.people[id]))

  // Even if the parents have none, a respelling can cost a later child one.
  live has_heirlooms = not heirlooms_in(pool.letters).is_empty() or not @brood.others.is_empty()

  fn show() {
    if moves.note_help() { @is_open = true }
  }

  action use(word: Text) {
    restart if running

    workbench.spell(word)
    @is_open = false

    // The field can't take the focus until the dialog has gone.
    await next_draw()
    workbench.go_to_word()
  }

  if workbench.clue is some(step) {
    <p class="ideas clue" role="status">
      <span>{wording.clue(step.word)}</span>
      if workbench.word != step.word {
        <button class="link" on.click={hinting.give_hint()}>"Spell it for me"</button>
      }
    </p>
  } else {
    <p class="ideas">
      <span>
        {wording.prospects(@brood, @has_heirlooms)}
        if workbench.job is :respelling(id) and @brood.early_heir is some(heir) {
          " {wording.early_finish(game.family, id, heir)}"
        }
      </span>
      if not (@brood.keepers.is_empty() and @brood.others.is_empty()) {
        <button class="link" on.click={show()}>"Show them (a hint)"</button>
      }
    </p>
  }

  if @is_open {
    <Dialog class="ideas-list" aria-label="Possible words" on.close={@is_open = false}>
      <header>
        <h2>"Children of {wording.listed(@names)}"</h2>
        <button class="ghost icon" aria-label="Close" on.click={@is_open = false}>
          <Icon name={icons.x}/>
        </button>
      </header>
      <WordLists brood={@brood} has_heirlooms={@has_heirlooms} on.pick={use(value)}/>
    </Dialog>
  }
}

view WordLists(brood: Brood, has_heirlooms: Bool, on.pick: Text) {
  if has_heirlooms and not brood.keepers.is_empty() { <h3>"These keep every heirloom"</h3> }
  <Words class="keepers" words={brood.keepers} on.pick={on.pick(value)}/>
  if not brood.others.is_empty() {
    <h3>"These lose at least one heirloom"</h3>
    <Words class="others" words={brood.others} on.pick={on.pick(value)}/>
  }
}

view Words(words: [Text], on.pick: Text, ...div) {
  <div class="words" ...>
    for word in words {
      <button class="small" on.click={on.pick(word)}>{word.upper_ascii()}</button>
    }
  </div>
}
