import random
import ../wording
import ./chest { Ribbon }
import ./made { renamed }

// A model of Chromium's storage. A tab's writes change its own copy at once, and then queue. Every
// tab hears of all the writes in one order, and ignores one to a key that it's still waiting on.
data Write { by: Int, key: Text, text: Text? }

data Tab {
  cache: Map<Text, Text> = Map(),
  stored: Stored = read(none, Map()),
  unsent: List<Write> = [],
  waiting_on: List<Text> = [],
  heard: Int = 0,
  overruled: List<Text> = [],
}

data Browser { tabs: List<Tab> = List.filled(3, Tab {}), writes: List<Write> = [], ms: Int = 0 }

fn put(edit cache: Map<Text, Text>, write: Write) {
  if write.text is some(text) { cache[write.key] = text } else { _ = cache.swap_remove(write.key) }
}

fn read_from(cache: Map<Text, Text>) -> Stored {
  var journal = copy cache
  saved = journal.swap_remove("chest")
  read(saved, journal)
}

// This and `catch_up` do as state/saving.stet does.
fn Browser.save(edit self, by: Int, chest: Chest) {
  edit tab = @tabs[by]
  next = tab.stored.with_saved(chest, Moment.checked_from_ms(@ms) else panic("it's small"), "{by}")
  var writes: List<Write> = [Write { by, key: "chest", text: json.encode(next.save()) }]
  for key in next.counted {
    text = next.journal.get(key)
    if text != tab.stored.journal.get(key) { writes.push(Write { by, key, text }) }
  }

  for write in writes {
    put(edit tab.cache, write)
    tab.unsent.push(write)
    tab.waiting_on.push(write.key)
  }

  tab.stored = next
}

fn Tab.catch_up(edit self) {
  newest = read_from(@cache)
  @overruled.extend(newest.overruled_since(@stored))
  @stored = newest
}

fn Browser.change(edit self, by: Int, id: Text, quilt: Progress?) {
  @tabs[by].catch_up()
  var quilts = copy @tabs[by].stored.loaded.chest.quilts
  if quilt is some(progress) { quilts[id] = progress } else { _ = quilts.swap_remove(id) }
  @save(by, Chest(quilts))
}

fn Browser.send(edit self, by: Int) {
  if not @tabs[by].unsent.is_empty() { @writes.push(@tabs[by].unsent.remove(0)) }
}

fn Browser.hear(edit self, by: Int, is_open: Bool = true) {
  edit tab = @tabs[by]
  write = @writes.get(tab.heard) else return
  tab.heard += 1
  if write.by == by {
    tab.waiting_on.remove(0)
    return
  }

  if not tab.waiting_on.has(write.key) { put(edit tab.cache, write) }
  if not is_open { return }
  tab.catch_up()
  if tab.stored.is_behind { @save(by, copy @tabs[by].stored.loaded.chest) }
}

// Lets every write arrive, and returns what a tab that opens then would read.
fn Browser.settle(edit self, are_open: Bool) -> Stored {
  while @tabs.any(tab => not tab.unsent.is_empty() or tab.heard < @writes.size) {
    for by in 0..3 {
      @send(by)
      @hear(by, are_open)
    }
  }

  expect @tabs.all(tab => tab.cache == @tabs[0].cache)
  read_from(@tabs[0].cache)
}

fn Browser.quilt(self, by: Int, id: Text) -> Progress? {
  @tabs[by].stored.loaded.chest.quilts.get(id)
}

// Some writes get a little further, and the clock may stand still.
fn Browser.drift(edit self, edit rng: random.Rng) {
  @ms += rng.below(3)
  for _ in 0..rng.below(12) {
    if rng.chance(0.4) { @send(rng.below(3)) } else { @hear(rng.below(3)) }
  }
}

// Any change but a removal. There are few words, so that a quilt often comes back to where it was.
fn changed(quilt: Progress?, edit rng: random.Rng) -> Progress {
  var next = quilt else return Progress {}
  match rng.below(5) {
    0 | 1 => next.births.push(Step { first: 0, second: rng.below(2), word: "water" })
    2 => _ = next.births.pop()
    3 => next.had_help = not next.had_help
    else => next.best = better(next.best, Ribbon.all[rng.below(3)])
  }

  next
}

const ids: List<Text> = ["Alder", renamed("Ash").code(), renamed("Bell").code()]

test "however three tabs overlap, nothing that one does to its own quilt is lost" (seed: u32) {
  set_time_limit(120s)
  var rng = random.new(seed), browser = Browser {}
  var model: List<Progress?> = [none, none, none]
  for _ in 0..24 {
    by = rng.below(3)
    model[by] = if by > 0 and rng.chance(0.2) { none } else { changed(model[by], edit rng) }
    browser.change(by, ids[by], model[by])
    browser.drift(edit rng)
    for tab in 0..3 { expect browser.quilt(tab, ids[tab]) == model[tab] }
  }

  are_open = rng.chance(0.5)
  end = browser.settle(are_open)
  expect ids.map(id => end.loaded.chest.quilts.get(id)) == model
  expect wording.damage(end) is none and not (are_open and end.is_behind)
  for by, tab in browser.tabs { expect not tab.overruled.has(ids[by]) }
}

test "however they overlap on one quilt, they end up with the same, and with the best ribbon" (
  seed: u32,
) {
  set_time_limit(120s)
  var rng = random.new(seed), browser = Browser {}, best: Ribbon? = none
  for _ in 0..24 {
    by = rng.below(3)
    quilt = changed(browser.quilt(by, "Alder"), edit rng)
    best = better(best, quilt.best)
    browser.change(by, "Alder", quilt)
    browser.drift(edit rng)
  }

  end = browser.settle(are_open: true).loaded.chest.quilt("Alder")
  expect end.best == best
  for by in 0..3 { expect browser.quilt(by, "Alder") == end }
}

fn sewn(words: [Str]) -> Progress {
  Progress { births: words.map(word => Step { first: 0, second: 1, word }) }
}

test "of two tabs that sew on one quilt at once, just the one whose patches lost is told" (
  seed: u32,
) {
  var rng = random.new(seed), browser = Browser {}
  quilts = [sewn(["chair"]), sewn(["cheap"])]
  for by in 0..2 { browser.change(by, "Alder", quilts[by]) }
  for _ in 0..3 { browser.drift(edit rng) }

  end = browser.settle(are_open: true).loaded.chest.quilt("Alder")
  expect quilts.has(end)
  for by in 0..2 {
    expect browser.tabs[by].overruled.has("Alder") == (quilts[by] != end)
  }
}

// The first tab sews two patches, and its storage is returned.
fn after_two_patches() -> Map<Text, Text> {
  var browser = Browser {}
  browser.change(0, "Alder", sewn(["chair"]))
  browser.change(0, "Alder", sewn(["chair", "cheap"]))
  browser.tabs[0].cache
}

test "damage to a save's list of changes costs no patch" {
  var cache = after_two_patches()
  name = cache.keys().sorted()[each(0, 1)]
  cache["chest"] = cache["chest"].replace(name, "7")
  expect read_from(cache).loaded.chest.quilt("Alder") == sewn(["chair", "cheap"])
}

test "a missed change that can't be read is told" {
  var cache = after_two_patches()
  change = json.encode(Change { id: "Yarrow", before: none, after: sewn(["phony"]) })
  (name, stray) = each(("Yarrow", "Yarrox"), ("after", "aftes"), ("births", "birthz"), ("}", ""))
  cache["9-late"] = change.replace(name, stray)
  found = read_from(cache)
  expect wording.damage(found) == "The save was damaged, so some quilts may be missing."
  expect found.loaded.chest.quilts.keys() == ["Alder"]
}

test "a save from a release that kept no journal stands as it is" {
  var cache = after_two_patches()
  cache["chest"] = `{"quilts":{"Alder":{"best":"red"}},"last_opened":"Alder"}`
  expect read_from(cache).loaded.chest.quilt("Alder") == Progress { best: :red }
}
