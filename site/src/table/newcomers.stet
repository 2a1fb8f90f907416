// The people who are waiting to marry in.
import ../quilt/cloth { Pieces }
import ../quilt/geometry { patch_size }
import ../state/game
import ../state/workbench
import ../wording

pub view Newcomers() {
  <section aria-labelledby="newcomers">
    <h2 id="newcomers">"Newcomers " <small>"bring fresh letters, but no heirlooms"</small></h2>
    <div class="newcomers">
      for id in game.family.waiting() {
        person = game.family.people[id]
        <button
          class="plain"
          class.barred={workbench.is_barred(id)}
          aria-label={wording.introduce(game.family, id)}
          aria-pressed={workbench.is_chosen(id)}
          on.click={workbench.choose(id)}
        >
          <svg
            viewBox="0 0 {patch_size} {patch_size}"
            preserveAspectRatio="xMinYMid slice"
            aria-hidden="true"
          >
            <Pieces design={cloth.design_for(person)}/>
          </svg>
          <span>{wording.name(person)}</span>
        </button>
      }
    </div>
    if game.family.waiting().is_empty() { <p class="muted">"Everyone has married in."</p> }
  </section>
}
