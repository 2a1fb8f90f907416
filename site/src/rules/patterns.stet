// What a quilt is sewn from, and the 24 patterns that come with the book.
import ./family { Ancestor, Family }
import ./letters { Letter, heirlooms }

// `par` is how many births the planner needs, which a player can sometimes beat.
pub table Chapter | title: Str    | blurb: Str                                       | par: Int {
  crib            | "Crib quilts" | "The ancestors have every letter that you need." | 3
  lap             | "Lap quilts"  | "The legend needs letters that only a newcomer has." | 4
  bed             | "Bed quilts"  | "Long words, more newcomers, and some looking ahead." | 5
}

// A family that a player made has a code of its own, since it may share its surname with any other.
pub type Source = book(Chapter) | made(code: Text, par: Int)

// The capital in each ancestor is its treasured letter. `legend` is one word that can carry all
// four, and `riddle` is its clue, which is empty if there's none.
pub data Pattern {
  key surname: Text,
  source: Source,
  ancestors: Text,
  newcomers: Text,
  legend: Text,
  riddle: Text,
}

// What its quilt is saved under.
pub fn Pattern.id(self) -> Text {
  if @source is :made(code, _) { code } else { @surname }
}

pub fn Pattern.par(self) -> Int {
  match @source {
    :book(chapter) => chapter.par
    :made(_, par) => par
  }
}

pub fn Pattern.start(self) -> Family {
  spec marked = @ancestors.words().list()
  spec offered = @newcomers.words().list()

  // Everyone has the word that the pattern gives them, and an ancestor's heirloom is its capital.
  claim result.people.size == marked.size + offered.size
  claim every id, word in marked {
    ancestor = result.people[id]
    ancestor.origin is :ancestor
      and ancestor.word == word.lower_ascii()
      and every at, letter in ancestor.letters {
        if letter.heirloom is not none { letter.heirloom == id and word[at] is 'A'..='Z' }
      }
  }

  claim every at, word in offered {
    newcomer = result.people[marked.size + at]
    newcomer.origin is :newcomer and newcomer.word == word
  }

  ancestors = @ancestors.words().list().map(word => Ancestor {
    word: word.lower_ascii(),
    treasure: word.bytes.find_where(byte => byte is 'A'..='Z') else panic("{word} has no treasure"),
  })

  Family(ancestors, @newcomers.words().list().map(word => Text(word)))
}

// The legend with only its heirlooms showing, each at the first place where it's spelled.
pub fn Pattern.outline(self) -> List<Letter?> {
  family = @start()
  treasures = heirlooms.map(heirloom => family.treasure(heirloom))
  List.filled_by(@legend.size, at => treasures.first_where(it => @legend.bytes.find(it.byte) == at))
}

pub fn find(surname: Str) -> read Pattern? {
  all.first_where(pattern => pattern.surname.equals_no_case_ascii(surname))
}

pub const all: List<Pattern> = [
  Pattern {
    surname: "Alder",
    source: :book(:crib),
    ancestors: "spiCe Heart leMon Yarn",
    newcomers: "button baker arrow linen saddle moss",
    legend: "chimney",
    riddle: "Smoke’s way out, and Santa’s way in.",
  },
  Pattern {
    surname: "Birchall",
    source: :book(:crib),
    ancestors: "sHore lilaC sKate peonY",
    newcomers: "azure studio slate button knot tiger",
    legend: "hockey",
    riddle: "A game that’s played on ice with crooked sticks.",
  },
  Pattern {
    surname: "Calloway",
    source: :book(:crib),
    ancestors: "anChor floWer Bridle storY",
    newcomers: "angel crust igloo foal star toast",
    legend: "cowboy",
    riddle: "He sleeps under the stars, with his hat over his face.",
  },
  Pattern {
    surname: "Dunmore",
    source: :book(:crib),
    ancestors: "Kettle Crust Honey asPen",
    newcomers: "bagel aunt amber grove pony broom",
    legend: "ketchup",
    riddle: "Red, slow to leave the bottle, and then all at once.",
  },
  Pattern {
    surname: "Ellery",
    source: :book(:crib),
    ancestors: "Pasta Heron sWan daisY",
    newcomers: "otter cello wool garnet lilac fudge",
    legend: "pathway",
    riddle: "Many feet made it, across the grass to the door.",
  },
  Pattern {
    surname: "Fairweather",
    source: :book(:crib),
    ancestors: "Julep anChor storK honeY",
    newcomers: "oasis home flax holly exit heron",
    legend: "jockey",
    riddle: "A small rider in bright silks.",
  },
  Pattern {
    surname: "Greenlee",
    source: :book(:crib),
    ancestors: "jigsaW cHair Mitten pansY",
    newcomers: "wagon fleece extra quill creek lake",
    legend: "whimsy",
    riddle: "Playful fancy, for no reason at all.",
  },
  Pattern {
    surname: "Hartwell",
    source: :book(:crib),
    ancestors: "House autuMn Blouse fudGe",
    newcomers: "apple anchor tassel lake raisin felt",
    legend: "humbug",
    riddle: "A striped mint, or what Scrooge called Christmas.",
  },
  Pattern {
    surname: "Ibarra",
    source: :book(:lap),
    ancestors: "Crust Meadow Pear Flower",
    newcomers: "seal robin mint lodge briar nest",
    legend: "campfire",
    riddle: "Songs go round it, and marshmallows go over it.",
  },
  Pattern {
    surname: "Juniper",
    source: :book(:lap),
    ancestors: "tHorn Moss pilloW storK",
    newcomers: "turnip violet flame linnet flint scone",
    legend: "homework",
    riddle: "The dog gets blamed for eating it.",
  },
  Pattern {
    surname: "Kowalski",
    source: :book(:lap),
    ancestors: "Jeans Clay larK turniP",
    newcomers: "foal otter corn wren radio tailor",
    legend: "jackpot",
    riddle: "Three cherries in a row, and it’s all yours.",
  },
  Pattern {
    surname: "Lindqvist",
    source: :book(:lap),
    ancestors: "Chair Pansy Melon Knit",
    newcomers: "toast icicle tundra desert jungle bunny",
    legend: "chipmunk",
    riddle: "Striped of back and stuffed of cheek.",
  },
  Pattern {
    surname: "Marchetti",
    source: :book(:lap),
    ancestors: "maZe Pasta Home candY",
    newcomers: "marble garden rose quail thorn sofa",
    legend: "zephyr",
    riddle: "A soft wind from the west.",
  },
  Pattern {
    surname: "Nakamura",
    source: :book(:lap),
    ancestors: "Bird oCean Knot Yodel",
    newcomers: "paddle fiesta pansy sleet wheel plum",
    legend: "backyard",
    riddle: "Where the washing hangs, behind the house.",
  },
  Pattern {
    surname: "Okafor",
    source: :book(:lap),
    ancestors: "Melon Violet finCh brooK",
    newcomers: "lemon rain ladder statue judge foal",
    legend: "maverick",
    riddle: "An unbranded calf, or anyone who goes their own way.",
  },
  Pattern {
    surname: "Pemberton",
    source: :book(:lap),
    ancestors: "Felt eXtra Gold Vine",
    newcomers: "moon opal ocean mirror voice story",
    legend: "foxglove",
    riddle: "A tall flower, named for what a vixen might wear on her paw.",
  },
  Pattern {
    surname: "Quintero",
    source: :book(:bed),
    ancestors: "cHair lYnx Maple Bridle",
    newcomers: "toast knit cabin scone rain parrot",
    legend: "honeycomb",
    riddle: "Six-sided rooms, all full of gold.",
  },
  Pattern {
    surname: "Rosenthal",
    source: :book(:bed),
    ancestors: "Flint Peony Joust creeK",
    newcomers: "bean loom farm cradle sailor cocoa",
    legend: "flapjack",
    riddle: "It’s flipped at breakfast, and stacked under syrup.",
  },
  Pattern {
    surname: "Sandoval",
    source: :book(:bed),
    ancestors: "Boot Knit ancHor Flint",
    newcomers: "oasis stork apron moss ladder lasso",
    legend: "bookshelf",
    riddle: "Many spines rest on it, and none of them aches.",
  },
  Pattern {
    surname: "Thackeray",
    source: :book(:bed),
    ancestors: "Jeans creeK timBer siXty",
    newcomers: "nutmeg pebble laurel clover felt fruit",
    legend: "jukebox",
    riddle: "It sings in the corner of the diner, for a coin.",
  },
  Pattern {
    surname: "Underhill",
    source: :book(:bed),
    ancestors: "eXtra daisY Pillow eartH",
    newcomers: "pearl olive autumn sunset voice brook",
    legend: "xylophone",
    riddle: "Strike its wooden ribs, and it plays a tune.",
  },
  Pattern {
    surname: "Vasquez",
    source: :book(:bed),
    ancestors: "Barley Koala tWine Hazel",
    newcomers: "cradle autumn onion walnut cello linen",
    legend: "buckwheat",
    riddle: "Soba noodles are made from it, and its name is half a lie.",
  },
  Pattern {
    surname: "Whitlock",
    source: :book(:bed),
    ancestors: "Jungle berrY Farm House",
    newcomers: "ribbon spice home butter kettle ladle",
    legend: "jellyfish",
    riddle: "It drifts through the sea with no brain, no bones and a sting.",
  },
  Pattern {
    surname: "Yarrow",
    source: :book(:bed),
    ancestors: "Pony fincH Waffle caKe",
    newcomers: "grove coral ocean studio foal skate",
    legend: "patchwork",
    riddle: "What you have been making all along.",
  },
]
