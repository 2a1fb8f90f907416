// The fabrics, and the traditional blocks that are pieced from them.
import ../rules/family { Person }
import ./geometry { patch_size }

type Print = dots | gingham | stripes | sprigs

// The first four are dyed to match the heirlooms' threads, and the rest are everyday calico.
pub table Fabric | paint: Literal   | ground: Literal | figure: Literal | print: Print {
  madder         | "url(#madder)"   | "#cf6657"       | "#fbe3d6"       | :dots
  indigo         | "url(#indigo)"   | "#5a80b8"       | "#dfe9f7"       | :sprigs
  marigold       | "url(#marigold)" | "#e8b04a"       | "#fff3d1"       | :gingham
  fern           | "url(#fern)"     | "#679c78"       | "#e2f0dd"       | :stripes
  walnut         | "url(#walnut)"   | "#a98a6c"       | "#eadbc6"       | :stripes
  heather        | "url(#heather)"  | "#a792b0"       | "#f1e8f3"       | :dots
  slate          | "url(#slate)"    | "#93a5a8"       | "#e8eeee"       | :gingham
  blush          | "url(#blush)"    | "#dfb0a2"       | "#fff4ec"       | :sprigs
}

const dyed = 4

// Each path is the top left quarter of the block, which is turned to make the other three.
pub table Block | main: Literal                  | accent: Literal {
  star          | "M40 0v40h40zM0 40h40v40z"     | "M40 40h40v40h-40zM0 0h20v20h-20z"
  pinwheel      | "M0 0h80v80z"                  | "M0 40l40 40h-40z"
  churn_dash    | "M53 0v53h-53z"                | "M53 0h27v26h-27zM0 53h26v27h-26z"
  diamond       | "M80 0l-80 80h34l46-46z"       | "M0 0h46l-46 46z"
  bear_paw      | "M27 27h53v53h-53zM27 0l26 27h-26zM53 0l27 27h-27zM0 27l27 26v-26zM0 53l27 27v-27z" | "M0 0h27v27h-27z"
  rail_fence    | "M0 0h80v27h-80z"              | "M0 53h80v27h-80z"
  orange_peel   | "M0 0q74 6 80 80q-74-6-80-80z" | "M80 0v26a26 26 0 0 1-26-26zM0 80v-26a26 26 0 0 1 26 26z"
  flying_geese  | "M0 0h80l-40 40z"              | "M0 40h80l-40 40z"
}

// `quarters` is the main fabric of each quarter, clockwise from the top left.
pub data Design { block: Block, quarters: List<Fabric>, accent: Fabric }

// A patch wears the colors of the heirlooms that it carries, so a glance shows who has what.
pub fn design_for(person: Person) -> Design {
  seed = person.word.bytes.sum(byte => Int(byte)) + person.word.size
  carried = person.heirlooms().map(heirloom => Fabric.all[heirloom])
  mains = if carried.is_empty() { [calico(seed)] } else { carried }
  Design {
    block: Block.all[seed % Block.all.size],
    quarters: List.filled_by(4, quarter => mains[quarter % mains.size]),
    accent: calico(seed + 1 + seed / 8 % 3),
  }
}

// The cloth for a place that nobody has.
pub fn filler(seed: Int) -> Design {
  Design {
    block: Block.all[seed * 3 % Block.all.size],
    quarters: List.filled(4, Fabric.all[seed * 5 % 7]),
    accent: Fabric.blush,
  }
}

// A sample in all four dyes, for the pattern book.
pub fn swatch(seed: Int) -> Design {
  Design {
    block: Block.all[(seed + seed / 8 * 3) % Block.all.size],
    quarters: List.filled_by(4, quarter => Fabric.all[(seed + quarter) % dyed]),
    accent: calico(seed + seed / 8),
  }
}

fn calico(seed: Int) -> Fabric { Fabric.all[dyed + seed % (Fabric.all.size - dyed)] }

pub view Pieces(design: Design) {
  <rect width={patch_size} height={patch_size} fill="#f7eedb"/>
  for quarter, fabric in design.quarters key quarter {
    <g transform="rotate({quarter * 90} 80 80)">
      <path class="piece" d={design.block.main} fill={fabric.paint}/>
      <path class="piece" d={design.block.accent} fill={design.accent.paint}/>
    </g>
  }
}

// A block that's only marked out in quilting stitches.
pub view Outline(block: Block) {
  for quarter in 0..4 {
    <path class="marking" d={block.main} transform="rotate({quarter * 90} 80 80)"/>
  }
}

// The shading that makes a patch look padded.
pub view Puff() {
  <rect class="puff" width={patch_size} height={patch_size} fill="url(#puff)"/>
}

// Every drawing on the page refers to these, so the page draws them once.
pub view Fabrics() {
  <svg class="fabrics" aria-hidden="true">
    <defs>
      for fabric in Fabric.all {
        <pattern id={fabric.name} width="16" height="16" patternUnits="userSpaceOnUse">
          <rect width="16" height="16" fill={fabric.ground}/>
          <g fill={fabric.figure}><Figure print={fabric.print}/></g>
        </pattern>
      }
      <radialGradient id="puff" r="0.74" fx="0.42" fy="0.38">
        <stop offset="0" stop-color="#fff" stop-opacity="0.16"/>
        <stop offset="0.62" stop-color="#fff" stop-opacity="0"/>
        <stop offset="1" stop-color="#4a2c12" stop-opacity="0.24"/>
      </radialGradient>
    </defs>
  </svg>
}

view Figure(print: Print) {
  match print {
    :dots => {
      <circle cx="4" cy="4" r="1.6"/>
      <circle cx="12" cy="12" r="1.6"/>
    }
    :gingham => {
      <path d="M0 0h4v16h-4zM8 0h4v16h-4z" opacity="0.3"/>
      <path d="M0 0h16v4h-16zM0 8h16v4h-16z" opacity="0.3"/>
    }
    :stripes => <path d="M2 0h1.4v16h-1.4zM10 0h1.4v16h-1.4z" opacity="0.6"/>
    :sprigs => <path
      d="M4 1l1 2l2 1l-2 1l-1 2l-1-2l-2-1l2-1zM10 14q0-4 4-4q0 4-4 4z"
      opacity="0.85"
    />
  }
}
