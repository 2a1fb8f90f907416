// What's kept between visits. Only the births are saved, and a family is rebuilt by sewing them
// again, so nothing in storage can make one that breaks the rules.
import json { Json }
import ./dictionary
import ./family { Family, Step }
import ./made { Made, is_code }
import ./patterns { Pattern }
import ./respelling { changes_one_word }

// The prizes at a county fair, from best to worst.
pub type Ribbon = blue | red | white
Ribbon is Json

pub table ribbon_for(is_within_par: Bool, had_help: Bool) -> Ribbon {
  true  | false => :blue
  false | true  => :white
  _     | _     => :red
}

// `best` is the best ribbon that this pattern has ever won, which unpicking doesn't take away.
pub data Progress { births: List<Step> = [], had_help: Bool = false, best: Ribbon? = none }
Progress is Json

// The quilts are kept by their patterns' ids. A made family is in the book for just as long as its
// code is among them, and the oldest comes first. Only the methods here can change a quilt.
pub type Chest {
  pub readonly quilts: Map<Text, Progress> = Map(),
  pub readonly last_opened: Text = "",
}
  // A ribbon is never taken away or replaced by a worse one, unless its family is removed.
  claim every method except [remove] {
    every id, was in old @quilts {
      @quilts.get(id) is some(now) and worth(now.best) >= worth(was.best)
    }
  }
  // Help is remembered until the quilt is started over, or its family is removed.
  claim every method except [start_over, remove] {
    every id, was in old @quilts {
      if was.had_help { @quilts.get(id) is some(now) and now.had_help }
    }
  }

// A chest is only written as part of a `loading.Save`.
pub Chest is Json

spec fn worth(ribbon: Ribbon?) -> Int {
  match ribbon {
    some(:blue) => 3
    some(:red) => 2
    some(:white) => 1
    none => 0
  }
}

// This pattern's quilt is now `changed`, and every other one is as it was.
spec fn changes_only(before: Chest, after: Chest, pattern: Pattern, changed: Progress) -> Bool {
  after.quilts.get(pattern.id()) == changed and every id: Text {
    id == pattern.id() or after.quilts.get(id) == before.quilts.get(id)
  }
}

// This pattern's quilt now has the family's births, the better of its ribbon and the book's, and
// the help that it had. Every other quilt is as it was.
spec fn records(before: Chest, after: Chest, pattern: Pattern, family: Family) -> Bool {
  was = before.progress(pattern)
  won = was.ribbon(family, pattern)
  best = if worth(won) > worth(was.best) { won } else { was.best }
  changes_only(before, after, pattern, Progress { ..was, births: family.steps(), best })
}

// Where two tabs changed a quilt, the saved patches win, but no ribbon is lost, nor any new help.
spec fn wins_over(merged: Progress, saved: Progress, unsaved: Progress, base: Progress) -> Bool {
  merged.births == saved.births
    and worth(merged.best) == max(worth(saved.best), worth(unsaved.best))
    and merged.had_help == (saved.had_help or (unsaved.had_help and not base.had_help))
}

// The couple may pair up, and the word is listed and can be traced to them.
spec fn is_within_rules(family: Family, step: Step) -> Bool {
  family.pairing_refusal(step.first, step.second) is none
    and dictionary.has(step.word)
    and family.pool(step.first, step.second).trace(step.word) is not none
}

pub fn Chest.new(quilts: Map<Text, Progress> = Map(), last_opened: Str = "") -> Chest {
  Chest { quilts, last_opened }
}

pub fn Chest.progress(self, pattern: Pattern) -> Progress { @quilt(pattern.id()) }

pub fn Chest.quilt(self, id: Text) -> Progress { @quilts.get(id) else Progress {} }

// The made families, with the newest first.
pub fn Chest.families(self) -> List<Made> {
  @quilts.keys().reversed().filter_map(id => made.from_code(id))
}

// The book's own patterns are always there.
pub fn Chest.has(self, pattern: Pattern) -> Bool {
  pattern.source is :book(_) or @quilts.has(pattern.id())
}

// Puts a made family in the book, unless it's there already.
pub fn Chest.add(edit self, pattern: Pattern) {
  claim changes_only(old self, self, pattern, (old self).progress(pattern))

  _ = @quilts.get_or_insert(pattern.id(), Progress {})
}

pub fn Chest.remove(edit self, family: Made) {
  claim not @quilts.has(family.code())
  claim every id: Text {
    id == family.code() or @quilts.get(id) == (old @quilts).get(id)
  }

  code = family.code()
  @quilts.retain((id, _) => id != code)
  if @last_opened == code { @last_opened = "" }
}

// This chest once it has taken in what's `saved` now. It differs from `was_saved`, which is what
// it last saw there, by the changes that couldn't be saved. Those never reached storage, so they
// give way to patches that did. For a change that was saved and then missed, see `Entry.redone` in
// journal.stet, which has already been applied to `saved`.
pub fn Chest.merged(self, was_saved: Chest, saved: Chest) -> Chest {
  // A made family stays if both tabs have it, or if either has just added it. So once either has
  // removed it, it's gone, whatever the other has sewn there.
  claim every id: Text {
    if is_code(id) {
      result.quilts.has(id)
        == if was_saved.quilts.has(id) {
          @quilts.has(id) and saved.quilts.has(id)
        } else {
          @quilts.has(id) or saved.quilts.has(id)
        }
    }
  }

  // A quilt that has no unsaved change is as it's saved, and one that has nothing else is kept.
  claim every id: Text {
    if is_code(id) and not result.quilts.has(id) {
      result.quilt(id) == Progress {}
    } else if not @quilts.has(id) or @quilt(id) == was_saved.quilt(id) {
      result.quilt(id) == saved.quilt(id)
    } else if saved.quilt(id) == was_saved.quilt(id) {
      result.quilt(id) == @quilt(id)
    } else {
      wins_over(result.quilt(id), saved.quilt(id), @quilt(id), was_saved.quilt(id))
    }
  }

  var quilts = @with_unsaved(was_saved, saved)
  quilts.retain((id, _) => {
    not (is_code(id) and was_saved.quilts.has(id)) or (@quilts.has(id) and saved.quilts.has(id))
  })

  Chest { quilts, last_opened: saved.last_opened }
}

// The saved quilts, with this chest's changes and additions.
fn Chest.with_unsaved(self, was_saved: Chest, saved: Chest) -> Map<Text, Progress> {
  claim every id: Text { result.get(id) == @after_merging(was_saved, saved, id) }

  var quilts = saved.quilts
  for id, _ in @quilts {
    invariant every other: Text {
      quilts.get(other)
        == if _rest.has(other) {
          saved.quilts.get(other)
        } else {
          @after_merging(was_saved, saved, other)
        }
    }

    if @after_merging(was_saved, saved, id) is some(progress) { quilts[id] = progress }
  }

  quilts
}

fn Chest.after_merging(self, was_saved: Chest, saved: Chest, id: Text) -> Progress? {
  own = @quilts.get(id) else return saved.quilts.get(id)
  (base, other) = (was_saved.quilt(id), saved.quilt(id))
  if own == base and (was_saved.quilts.has(id) or saved.quilts.has(id)) {
    return saved.quilts.get(id)
  }

  if other == base { return own }
  Progress {
    births: other.births,
    had_help: other.had_help or (own.had_help and not base.had_help),
    best: better(other.best, own.best),
  }
}

pub fn better(a: Ribbon?, b: Ribbon?) -> Ribbon? {
  if a is some(first) and b is some(second) and Int(second) < Int(first) { b } else { a else b }
}

// The first pattern after this one that has no ribbon yet, going round to the start of the book.
// It's always one of the book's own, and a made family comes before them all.
pub fn Chest.next_unwon(self, pattern: Pattern) -> Pattern? {
  others = match patterns.all.find(pattern) {
    some(at) => patterns.all[at + 1..] + patterns.all[..at]
    none => patterns.all
  }

  others.first_where(other => @progress(other).best is none)
}

// Stops at a birth that's refused, since the ones after it would name the wrong people.
pub fn Progress.replay(self, pattern: Pattern) -> Family {
  spec founders = pattern.start().people

  // The family is the pattern's, with just the births that were saved, or the first few of them.
  claim result.people.size >= founders.size and result.people[..founders.size] == founders
  claim result.steps().size <= @births.size and result.steps() == @births[..result.steps().size]

  // It's only cut short at a birth that breaks a rule.
  claim if @births.get(result.steps().size) is some(next) { not is_within_rules(result, next) }

  var family = pattern.start()
  for at, step in @births {
    invariant family.steps() == @births[..at]

    family.sew(step.first, step.second, step.word) catch _ { break }
  }

  family
}

// The ribbon that this family wins, if it's finished.
pub fn Progress.ribbon(self, family: Family, pattern: Pattern) -> Ribbon? {
  spec is_over_par = family.births() > pattern.par()
  claim (result is not none) == family.is_finished()
  claim if result is some(won) {
    (won == :blue) == (not is_over_par and not @had_help)
      and (won == :white) == (is_over_par and @had_help)
  }

  if not family.is_finished() { return none }
  ribbon_for(family.births() <= pattern.par(), @had_help)
}

pub fn Chest.open(edit self, pattern: Pattern) {
  claim identical(@quilts, old @quilts) and @last_opened == pattern.id()

  @last_opened = pattern.id()
}

// Adds a birth to the quilt that's saved, and keeps its ribbon if that's the best so far. Returns
// the family that it has become.
pub fn Chest.sew(edit self, pattern: Pattern, step: Step) -> ignorable Family {
  spec was = (old self).progress(pattern)
  spec sewn = was.replay(pattern)
  claim if fails {
    identical(self, old self) and not is_within_rules(sewn, step)
  }

  claim if succeeds {
    result.people[..sewn.people.size] == sewn.people
      and result.steps() == sewn.steps() + [step]
      and records(old self, self, pattern, result)
  }

  var family = @progress(pattern).replay(pattern)
  family.sew(step.first, step.second, step.word)
  @record(pattern, family)
  family
}

// Gives a child of the quilt that's saved another word, and keeps its ribbon if that's the best so
// far. Returns the family that it has become.
pub fn Chest.respell(edit self, pattern: Pattern, id: Int, word: Str) -> ignorable Family {
  spec sewn = (old self).progress(pattern).replay(pattern)
  claim if fails {
    identical(self, old self) and respelling.respelled(sewn, id, word) fails _
  }

  claim if succeeds {
    changes_one_word(sewn, result, id, word) and records(old self, self, pattern, result)
  }

  family = respelling.respelled(@progress(pattern).replay(pattern), id, word)
  @record(pattern, family)
  family
}

fn Chest.record(edit self, pattern: Pattern, family: Family) {
  claim records(old self, self, pattern, family)

  @open(pattern)
  edit progress = @quilts.get_or_insert(pattern.id(), Progress {})
  progress.births = family.steps()
  ribbon = progress.ribbon(family, pattern) else return
  progress.best = better(progress.best, ribbon)
}

// Takes the last birth off the quilt that's saved.
pub fn Chest.unpick(edit self, pattern: Pattern) {
  spec was = (old self).progress(pattern)
  spec sewn = was.replay(pattern).steps()
  spec kept = sewn[..max(0, sewn.size - 1)]
  claim changes_only(old self, self, pattern, Progress { ..was, births: kept })

  var births = @progress(pattern).replay(pattern).steps()
  _ = births.pop()
  @open(pattern)
  @quilts.get_or_insert(pattern.id(), Progress {}).births = births
}

pub fn Chest.note_help(edit self, pattern: Pattern) {
  spec was = (old self).progress(pattern)
  claim changes_only(old self, self, pattern, Progress { ..was, had_help: true })

  @open(pattern)
  @quilts.get_or_insert(pattern.id(), Progress {}).had_help = true
}

pub fn Chest.start_over(edit self, pattern: Pattern) {
  claim changes_only(old self, self, pattern, Progress { best: (old self).progress(pattern).best })

  @open(pattern)
  @quilts[pattern.id()] = Progress { best: @progress(pattern).best }
}
