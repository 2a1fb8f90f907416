// Opening a family, and adding or removing a made one.
import widgets/toasts
import ../rules/made { Made }
import ../rules/patterns { Pattern }
import ../wording
import ./address
import ./game
import ./other_tabs
import ./saving
import ./workbench

task arrive {
  saving.tell_of_damage()
  for trouble in address.arrival.troubles {
    toasts.show(wording.trouble(trouble), kind: :warning, duration: 0s)
  }

  if address.arrival.is_received {
    add_and_open(address.arrival.pattern)
  } else if not address.arrival.troubles.is_empty() {
    address.show(game.pattern)
  }
}

pub fn open(chosen: Pattern) {
  workbench.clear()
  game.turn_to(chosen)

  // This goes on to the Alders if another tab has just removed the chosen family.
  other_tabs.catch_up()
  opened = game.pattern
  saving.change_chest(it => it.open(opened))
  saving.save()
  address.show(opened)
}

// Says whether it opened. One that breaks a rule stays in the book, with its quilt.
pub fn open_made(own: Made) -> Bool {
  chosen = own.pattern() else {
    toasts.show(wording.trouble(:breaks_a_rule(own.surname)), kind: :warning)
    return false
  }

  open(chosen)
  true
}

pub fn add_and_open(own: Pattern) {
  other_tabs.catch_up()
  saving.change_chest(it => it.add(own))
  open(own)
}

pub fn remove(own: Made) {
  was_open = game.pattern.id() == own.code()
  other_tabs.catch_up()
  saving.change_chest(it => it.remove(own))
  if was_open { open(patterns.all[0]) } else { saving.save() }
}
