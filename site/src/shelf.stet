// The families that a player has made or been sent, in the pattern book.
import icons { Icon }
import widgets/dialog
import ./quilt/cloth { Pieces, Puff }
import ./quilt/geometry { patch_size }
import ./rosette { Rosette }
import ./rules/letters { heirloom_count }
import ./rules/made { Made }
import ./state/game
import ./state/pattern_book
import ./state/saving
import ./wording

pub view Shelf(on.make, on.open) {
  live families = saving.cedar_chest.families()

  action remove(family: Made, title: Text) {
    skip if running

    names = wording.listed(family.names().map(name => name.word().upper_ascii()))
    detail = "{names} go from the book, with their quilt and any ribbon."
    question = "Remove the {title} family?"
    if await dialog.confirm(question, detail, accept: "Remove it", is_destructive: true) {
      pattern_book.remove(family)
      Window.focus("your-families")
    }
  }

  <div class="heading">
    <h3 id="your-families" tabindex="-1">"Your families"</h3>
    <button class="small" on.click={on.make()}><Icon name={icons.plus}/>"Make a family"</button>
  </div>
  if @families.is_empty() {
    <p class="muted">"Families that you make, or that someone sends you, are kept here."</p>
  } else {
    <ul class="shelf">
      for at, family in @families key family.code() {
        // Namesakes may differ only in their legends, so each after the first is numbered.
        number = @families[at..].count(it => it.surname == family.surname)
        title = if number == 1 { family.surname } else { "{family.surname} ({number})" }
        <li>
          <Card
            family={family}
            title={title}
            on.click={if pattern_book.open_made(family) { on.open() }}
          />
          <button class="ghost icon" aria-label="Remove {title}" on.click={remove(family, title)}>
            <Icon name={icons.trash_2}/>
          </button>
        </li>
      }
    </ul>
  }
}

view Card(family: Made, title: Str, ...button) {
  live progress = saving.cedar_chest.quilt(family.code())
  live sewn = family.replay(@progress)

  <button class="plain own" aria-current={family.code() == game.pattern.id()} ...>
    <span class="sample">
      <svg class="swatch" viewBox="0 0 {patch_size} {patch_size}" aria-hidden="true">
        <Pieces design={cloth.swatch(family.code().bytes.sum(byte => Int(byte)))}/>
        <Puff/>
      </svg>
      if @progress.best is some(ribbon) { <Rosette class="pinned" ribbon={ribbon}/> }
    </span>
    <span class="about">
      <strong><bdi>{title}</bdi></strong>
      <small class="names">
        for id, ancestor in @sewn.people[..heirloom_count] key id {
          for at, letter in ancestor.letters key at {
            if letter.heirloom is none {
              {letter.capital()}
            } else {
              <mark class="heirloom-{id}">{letter.capital()}</mark>
            }
          }
          " "
        }
      </small>
      if not family.riddle.is_empty() { <small class="clue-line">{family.riddle}</small> }
      if @sewn.births() > 0 and not @sewn.is_finished() {
        <small class="sewn-so-far">"{@sewn.births()} sewn"</small>
      }
    </span>
  </button>
}
