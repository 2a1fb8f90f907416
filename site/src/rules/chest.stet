// What's kept between visits. Only the births are saved, and a family is rebuilt by sewing them
// again, so nothing in storage can make one that breaks the rules.
import json { Json }
import ./family { Family, Step }
import ./patterns { Pattern }

// The prizes at a county fair, from best to worst.
pub type Ribbon = blue | red | white
Ribbon is Json

pub table ribbon_for(is_within_par: Bool, had_help: Bool) -> Ribbon {
  true  | false => :blue
  false | true  => :white
  _     | _     => :red
}

// `best` is the best ribbon that this pattern has ever won, which unpicking doesn't take away.
pub data Progress { births: List<Step> = [], had_help: Bool = false, best: Ribbon? = none }
Progress is Json

// The quilts are kept by surname.
pub data Chest { quilts: Map<Text, Progress> = Map(), last_opened: Text = "" }
Chest is Json

pub fn Chest.progress(self, pattern: Pattern) -> Progress {
  @quilts.get(pattern.surname) else Progress {}
}

// The first pattern after this one that has no ribbon yet, going round to the start of the book.
pub fn Chest.next_unwon(self, pattern: Pattern) -> Pattern? {
  at = try patterns.all.find(pattern)
  (patterns.all[at + 1..] + patterns.all[..at]).first_where(other => @progress(other).best is none)
}

// Stops at a birth that's refused, since the ones after it would name the wrong people.
pub fn Progress.replay(self, pattern: Pattern) -> Family {
  var family = pattern.start()
  for step in @births {
    family.sew(step.first, step.second, step.word) catch _ { break }
  }

  family
}

// The ribbon that this family wins, if it's finished.
pub fn Progress.ribbon(self, family: Family, pattern: Pattern) -> Ribbon? {
  if not family.is_finished() { return none }
  ribbon_for(family.births() <= pattern.chapter.par, @had_help)
}

pub fn Progress.record(edit self, family: Family, pattern: Pattern) {
  @births = family.steps()
  won = @ribbon(family, pattern) else return
  if @best is some(best) and Int(best) <= Int(won) { return }
  @best = won
}
