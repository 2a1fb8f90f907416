// The pattern book, where a family is chosen and its ribbon is kept.
import icons { Icon }
import widgets/dialog { Dialog }
import ./quilt/cloth { Pieces, Puff }
import ./quilt/geometry { patch_size }
import ./rosette { Rosette }
import ./rules/letters { heirlooms }
import ./rules/patterns { Chapter, Pattern }
import ./shelf { Shelf }
import ./state/game
import ./state/pattern_book
import ./state/saving
import ./workshop { Workshop }

pub view PatternBook() {
  var is_open = false
  var is_making = false
  live won = patterns.all.count(pattern => saving.cedar_chest.progress(pattern).best is not none)

  <button class="ghost" aria-label="Pattern book" on.click={@is_open = true}>
    <Icon name={icons.book_open}/><span class="wide-only">"Pattern book"</span>
  </button>
  if @is_open {
    <Dialog class="book" aria-label="Patterns" on.close={@is_open = false}>
      <header>
        <hgroup>
          <h2>"The pattern book"</h2>
          <p class="won">"Ribbons won: {@won} of {patterns.all.size}"</p>
        </hgroup>
        <button class="ghost icon" aria-label="Close" on.click={@is_open = false}>
          <Icon name={icons.x}/>
        </button>
      </header>
      <Shelf on.make={@is_making = true} on.open={@is_open = false}/>
      for chapter in Chapter.all {
        <h3>"{chapter.title} " <small>"Par {chapter.par}. {chapter.blurb}"</small></h3>
        <div class="patterns">
          for index, pattern in patterns.all if pattern.source == :book(chapter) {
            <Card
              pattern={pattern}
              index={index}
              on.click={
                pattern_book.open(pattern)
                @is_open = false
              }
            />
          }
        </div>
      }
    </Dialog>
  }
  if @is_making {
    <Workshop
      on.close={@is_making = false}
      on.start={
        @is_making = false
        @is_open = false
        Window.focus("person-0")
      }
    />
  }
}

view Card(pattern: Pattern, index: Int, ...button) {
  live progress = saving.cedar_chest.progress(pattern)
  live family = @progress.replay(pattern)
  live is_begun = @family.births() > 0 and not @family.is_finished()

  <button class="plain pattern" aria-current={pattern == game.pattern} ...>
    <svg class="swatch" viewBox="0 0 {patch_size} {patch_size}" aria-hidden="true">
      <Pieces design={cloth.swatch(index)}/>
      <Puff/>
    </svg>
    if @progress.best is some(ribbon) { <Rosette class="pinned" ribbon={ribbon}/> }
    <strong>{pattern.surname}</strong>
    <small>
      if @is_begun {
        "{@family.births()} sewn"
      } else {
        {heirlooms.map(it => @family.treasure(it).capital()).join(" ")}
      }
    </small>
  </button>
}
