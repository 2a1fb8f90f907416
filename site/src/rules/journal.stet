// Keeps one tab's save from erasing another's. A tab's view of storage falls behind while it's
// busy, and nothing locks it, so the chest that it writes may lack another tab's newest changes.
// Each change is therefore also written under a name of its own, which no other tab writes to. A
// save lists the changes that it has, and whoever reads it makes up for any others.
import format { Flat }
import json { Json }
import ./chest { Chest, Progress, better }
import ./family { Step }
import ./loading { Loaded, Save, strictly }
import ./made { is_code }
import ./quilt_ids

// No tab is busy for this long.
const kept_for = 1h

// One quilt as a tab found it and as it left it, or none if it wasn't in the chest.
pub data Change { id: Text, before: Progress?, after: Progress? }
Change is Json { is_saved = true }

// What storage holds. `journal` has each change's text by its name, and the names sort by age.
// `counted` names those that the chest has, even if they haven't reached this tab's journal yet.
// If the save `is_behind`, some of them had to be made up for, and then one that's needed may turn
// out to be unreadable.
pub data Stored {
  loaded: Loaded,
  journal: Map<Text, Text>,
  counted: List<Text>,
  is_behind: Bool = false,
  has_unreadable_change: Bool = false,
}

pub fn read(saved: Str?, journal: Map<Text, Text>) -> Stored {
  var loaded = loading.load(saved)
  names = journal.keys().sorted()

  // A save with no list is damaged, or from a release that kept no journal. It stands as it is.
  listed = Set.of(loaded.changes else names)
  counted = Set.of(listed.keys() + names).keys().sorted()
  first_missed = names.find_where(name => not listed.has(name))
    else return Stored { loaded, journal, counted }

  var entries = List<Entry>(), has_unreadable_change = false
  for name in names[first_missed..] {
    if strictly<Change>(journal[name]) is some(change) and quilt_ids.is_known(change.id) {
      entries.push(Entry { change, was_missed: not listed.has(name) })
    } else {
      has_unreadable_change = true
    }
  }

  loaded.chest = Chest(made_up(loaded.chest.quilts, entries), loaded.chest.last_opened)
  Stored { loaded, journal, counted, is_behind: true, has_unreadable_change }
}

data Entry { change: Change, was_missed: Bool }

// Each quilt's changes are made again, from the first that the save missed.
fn made_up(saved: Map<Text, Progress>, entries: [Entry]) -> Map<Text, Progress> {
  claim every id: Text {
    entries.any(it => it.was_missed and it.change.id == id) or result.get(id) == saved.get(id)
  }

  var quilts = copy saved, reopened = Set<Text>()
  for entry in entries {
    // A quilt is only touched once one of its own changes was missed.
    invariant every other: Text { reopened.has(other) or quilts.get(other) == saved.get(other) }
    invariant every other in reopened { entries.any(it => it.was_missed and it.change.id == other) }

    id = entry.change.id
    if entry.was_missed { reopened.add(id) }
    if not reopened.has(id) { continue }
    match entry.redone(quilts.get(id)) {
      some(progress) => quilts[id] = progress
      none => quilts.retain((other, _) => other != id)
    }
  }

  quilts
}

// Joins changes that were all saved, when one save missed another's. For a change that couldn't be
// saved at all, see `Chest.merged`.
//
// A change that was missed was saved first, so its patches win. A later one's only go on top of
// the very patches that it found. Once a made family is removed, only adding it brings it back.
fn Entry.redone(self, quilt: Progress?) -> Progress? {
  // If no other tab touched the quilt, it comes back just as its own tab left it.
  claim if quilt == @change.before {
    result == @change.after.map(left => Progress { ..left, best: better(quilt?.best, left.best) })
  }

  after = try @change.after
  if quilt is none and @change.before is not none and is_code(@change.id) { return none }

  (before, now) = (@change.before else Progress {}, quilt else Progress {})
  has_patches = after.births != before.births and (@was_missed or now.births == before.births)
  Progress {
    births: if has_patches { after.births } else { now.births },
    had_help: if after.had_help != before.had_help { after.had_help } else { now.had_help },
    best: better(now.best, after.best),
  }
}

// What storage is to hold once this chest is saved. `salt` keeps two tabs' names apart.
pub fn Stored.with_saved(self, chest: Chest, now: Moment, salt: Str) -> Stored {
  recent = @counted.filter(name => time_in(name) is some(ms) and is_recent(ms, now))
  var journal = copy @journal
  journal.retain((name, _) => recent.has(name))

  // A change that's too old is still counted this once, since it's only removed after the save.
  var counted = @counted.filter(name => recent.has(name) or @journal.has(name))
  var time = recent.filter_map(time_in).max() else 0
  was = @loaded.chest
  for id in Set.of(was.quilts.keys() + chest.quilts.keys()) {
    change = Change { id, before: was.quilts.get(id), after: chest.quilts.get(id) }
    if change.before == change.after { continue }
    time = max(time + 1, now.ms())
    name = "{time.zero_pad(14)}-{salt}"
    journal[name] = json.encode(change)
    counted.push(name)
  }

  counted.sort()
  Stored { loaded: Loaded { chest, changes: counted }, journal, counted }
}

fn time_in(name: Text) -> Int? { name.cut('-').0.to_int() }

// The clock may have been put back.
fn is_recent(ms: Int, now: Moment) -> Bool {
  now.ms() - kept_for.ms() <= ms <= now.ms() + kept_for.ms()
}

pub fn Stored.save(self) -> Save { Save { chest: Flat(@loaded.chest), changes: @counted } }

// The quilts whose patches, as they were saved in `was`, have lost to those of a tab that never saw
// them.
pub fn Stored.overruled_since(self, was: Stored) -> List<Text> {
  news = @journal.keys()
    .filter(name => not was.journal.has(name))
    .filter_map(name => strictly<Change>(@journal[name]))
    .filter(change => births_in(change.before) != births_in(change.after))

  Set.of(news.map(change => change.id)).keys().filter(id => {
    births = was.loaded.chest.quilt(id).births
    was_seen = news.any(change => {
      change.id == id and (births_in(change.before) == births or births_in(change.after) == births)
    })

    births != @loaded.chest.quilt(id).births and not was_seen
  })
}

fn births_in(quilt: Progress?) -> List<Step> { quilt?.births else [] }
