import ../wording
import ./chest { Progress }
import ./family { Step }
import ./journal
import ./made { Made, bells }

// A save of this chest. It has no list of changes, so it stands whatever the journal has.
pub fn text_of(chest: Chest) -> Text { json.encode(Save { chest: Flat(chest) }) }

// The second is a namesake of the book's Alders, and its riddle looks like a part of a save.
const families: List<Made> = [
  bells,
  Made { ..bells, surname: "Alder", riddle: `}"Alder":{"best":"white"},"last_opened":"Yarrow"` },
  Made { ..bells, surname: "Ó Briain" },
]

const ids: List<Text> = [families[0].code(), "Alder", families[1].code(), families[2].code()]

fn quilt(at: Int) -> Progress {
  Progress { births: [Step { first: 0, second: at, word: "water" }], had_help: true, best: :red }
}

fn entries() -> List<Text> {
  List.filled_by(4, at => "\"{ids[at]}\":{json.encode(quilt(at))}")
}

fn saved(quilts: [Text]) -> Text {
  `{"quilts":{` + quilts.join(",") + `},"last_opened":"` + ids[2] + `"}`
}

test "a made family whose quilt can't be read keeps its place, and starts as new" {
  var texts = entries()
  texts[2] = texts[2].replace(`"red"`, `"gold"`)
  loaded = load(each(saved(texts), json.pretty(saved(texts))))
  expect loaded.unreadable == ["Alder"] and loaded.lost == [] and not loaded.is_garbled
  expect loaded.chest.families() == families.reversed() and loaded.chest.last_opened == ids[2]
  expect loaded.chest.quilts.get(ids[2]) == Progress {}
  expect loaded.chest.quilts.get("Alder") == quilt(1)
}

test "a family whose code is damaged is lost, by its name if that can be read" {
  (at, named) = each((50, some(Text("Ó Briain"))), (2, none))
  loaded = load(saved(entries()).replace(ids[3], ids[3][..at] + "!" + ids[3][at + 1..]))
  expect loaded.lost == [named] and loaded.unreadable == [] and not loaded.is_garbled
  expect loaded.chest.families() == [families[1], families[0]]
}

test "a family that was only the last one opened isn't brought back by a rescue" {
  expect load(saved([`"Yarrow":7`])).chest.quilts.is_empty()
}

test "no damage to one family's code or quilt costs another, or goes unsaid" {
  set_time_limit(120s)
  hit = each(0, 2, 3)
  scrap = each("", "\{", "}", `"`, ",", "A")
  length = each(1, 11)
  whole = entries()[hit]
  for from in 0..whole.size by 3 {
    var texts = entries()
    texts[hit] = whole[..from] + scrap + whole[min(from + length, whole.size)..]
    loaded = load(saved(texts))
    for at in 0..4 {
      if at != hit { expect loaded.chest.quilts.get(ids[at]) == quilt(at) }
    }

    is_told = loaded != Loaded { chest: loaded.chest }
    expect is_told or loaded.chest.quilts.has(ids[hit])
    expect loaded.chest.quilts.keys().all(id => ids.has(id))
  }
}

// Each letter of the name is changed, dropped, or made its last.
fn misspellings(name: Str) -> List<Text> {
  List.filled_by(name.size, at => at).flat_map(at => {
    [name[..at] + "_" + name[at + 1..], name[..at] + name[at + 1..], Text(name[..at])].list()
  })
}

fn warning_of(save: Str) -> Text { wording.damage(journal.read(save, Map())) else "" }

test "whichever name in a save is misspelled, the player is told, and no other quilt is lost" {
  set_time_limit(120s)
  surnames: List<Text> = ["Bell", "Alder", "Alder", "Ó Briain"]

  // Another quilt may be damaged too, which mustn't hide this.
  other = each("", `"Yarrow":7,`)
  text = saved(entries()).replace(`"quilts":{`, `"quilts":{` + other)
  pieces = text.split('"').list().map(piece => Text(piece))
  var owner: Int? = none
  for at in 1..pieces.size - 1 by 2 {
    name = pieces[at]
    if not pieces[at + 1].starts_with(":") or name == "Yarrow" { continue }
    if ids.has(name) or name == "last_opened" { owner = ids.find(name) }
    for wrong in misspellings(name).filter(it => it != name) {
      var changed = copy pieces
      changed[at] = wrong
      loaded = load(changed.join(`"`))
      told = warning_of(changed.join(`"`))
      expect told != warning_of(text)
      if owner is some(hit) and not ids.has(name) { expect told.contains(surnames[hit]) }
      for kept in 0..4 {
        if owner != kept { expect loaded.chest.quilts.get(ids[kept]) == quilt(kept) }
      }
    }
  }
}

test "a family that was last opened is told of if the game has no such name" {
  loaded = load(saved(entries()[1..2]).replace(ids[2], each("Aldes", ids[2][..30])))
  expect loaded.is_garbled and loaded.chest.last_opened == ""
  expect loaded.chest.quilts.get("Alder") == quilt(1)
}

test "a stray name costs nothing that can be read around it" {
  text = `{"old":{"Alder":{}},"quilts":{"Alder":{"note":"}","best":"red"}}}`
  loaded = load(text)
  expect loaded.chest.quilts.get("Alder") == Progress { best: :red }
  expect loaded.altered == ["Alder"] and loaded.is_garbled
}

test "a save is written just as earlier releases read it" {
  text =
    `{"quilts":{"Alder":{"births":[],"had_help":true}},"last_opened":"Alder","changes":["1-a"]}`
  expect sound_save(text).map(save => json.encode(save)) == text
}

test "a list of changes that can't be read costs no quilt, and needs no warning" {
  changes = each("7", "[7]", `[],"changes":[]`)
  loaded = load(`{"quilts":{"Yarrow":{},"Alder":{"best":"red"}},"changes":` + changes + "}")
  expect loaded == Loaded { chest: loaded.chest } and loaded.chest.quilt("Alder").best == :red
  expect loaded.chest.quilts.keys() == ["Yarrow", "Alder"]
}

test "whatever the game writes is read with no warning" (quilts: List<Progress>, last: u8) {
  var by_id = Map<Text, Progress>()
  for at, progress in quilts { by_id[ids[at % 4]] = progress }
  chest = Chest(by_id, ids.get(Int(last) % 5) else "")
  expect load(text_of(chest)) == Loaded { chest }
}
