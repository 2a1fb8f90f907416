// What's kept between visits. Only the births are saved, and a family is rebuilt by sewing them
// again, so nothing in storage can make one that breaks the rules.
import json { Json }
import ./family { Family, Step }
import ./patterns { Pattern }

pub data Progress { births: List<Step> = [], had_help: Bool = false }
Progress is Json

// The quilts are kept by surname.
pub data Chest { quilts: Map<Text, Progress> = Map() }
Chest is Json

pub fn Chest.progress(self, pattern: Pattern) -> Progress {
  @quilts.get(pattern.surname) else Progress {}
}

// Stops at a birth that's refused, since the ones after it would name the wrong people.
pub fn Progress.replay(self, pattern: Pattern) -> Family {
  var family = pattern.start()
  for step in @births {
    family.sew(step.first, step.second, step.word) catch _ { break }
  }

  family
}
