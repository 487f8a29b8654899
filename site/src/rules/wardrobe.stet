// What the keeper records about dancers, costumes and the pieces that hang in the wardrobe.
import ./fit { Body, Measure, Ranges }

pub type DancerId = distinct Int
pub type CostumeId = distinct Int
pub type PieceId = distinct Int

// The kinds are in the order that they're put on. An accessory changes hands faster than clothes.
pub table Kind | label: Str  | is_accessory: Bool | measures: List<Measure> {
  blouse       | "Blouse"    | false              | [:chest]
  shirt        | "Shirt"     | false              | [:chest]
  skirt        | "Skirt"     | false              | [:waist, :hips, :height]
  dress        | "Dress"     | false              | [:chest, :waist, :hips, :height]
  trousers     | "Trousers"  | false              | [:waist, :hips, :height]
  jacket       | "Jacket"    | false              | [:chest, :height]
  apron        | "Apron"     | true               | [:waist]
  sash         | "Sash"      | true               | [:waist]
  rebozo       | "Rebozo"    | true               | []
  sarape       | "Sarape"    | true               | []
  headpiece    | "Headpiece" | true               | [:head]
  hat          | "Hat"       | true               | [:head]
}

pub table Dye | label: Str  | color: Literal {
  white       | "White"     | "#f7f2e8"
  straw       | "Straw"     | "#dfbf7f"
  yellow      | "Yellow"    | "#f7c51e"
  orange      | "Orange"    | "#f47b20"
  red         | "Red"       | "#d8262f"
  pink        | "Pink"      | "#e9338f"
  purple      | "Purple"    | "#8347c2"
  blue        | "Blue"      | "#2b62d9"
  turquoise   | "Turquoise" | "#12b0b8"
  green       | "Green"     | "#1f9d55"
  brown       | "Brown"     | "#8d5a35"
  gray        | "Gray"      | "#8b8f9a"
  black       | "Black"     | "#26222b"
}

pub data Dancer {
  name: Text,
  body: Body = Map(),
  // The pieces that this dancer has worn in earlier shows.
  wore: List<PieceId> = [],
  // Those of them that were recorded, each under its latest show, with the latest show first. The
  // rest were typed in, and count as oldest.
  recorded: List<List<PieceId>> = [],
}

// Adds what the dancer wore in one show to their history.
pub fn Dancer.record(edit self, pieces: [PieceId]) {
  claim every id: PieceId { @wore.has(id) == ((old @wore).has(id) or pieces.has(id)) }
  claim pieces.is_empty() or @recorded.first() == pieces

  if pieces.is_empty() { return }
  @wore += pieces.filter(id => not @wore.has(id))
  @retain_recorded(id => not pieces.has(id))
  @recorded.insert(0, pieces)
}

// A piece that leaves the history loses its recording, so it's oldest if it's typed in again.
pub fn Dancer.set_history(edit self, pieces: [PieceId]) {
  @wore = pieces
  @retain_recorded(id => pieces.has(id))
}

fn Dancer.retain_recorded(edit self, is_kept: fn(PieceId) -> Bool) {
  for edit show in @recorded { show.retain(is_kept) }
  @recorded.retain(show => not show.is_empty())
}

// A region's dress, as a list of what each dancer has to be given.
pub data Costume {
  name: Text,
  kinds: List<Kind> = [],
  // The kinds that have to come from one set.
  matched: List<Kind> = [],
  // Whether that's one set for everyone who wears this in a dance, or one for each dancer.
  is_uniform: Bool = false,
}

// The costume's kinds, once each, in the order that they're put on.
pub fn Costume.layers(self) -> List<Kind> {
  claim every kind: Kind { result.has(kind) == @kinds.has(kind) }
  claim every later in 0..result.size {
    every earlier in 0..later { result[earlier] != result[later] }
  }

  Kind.all.filter(kind => @kinds.has(kind))
}

pub type Allowance = Int where 0 <= it <= 50, "Use whole centimeters, from 0 to 50."

// One physical garment.
pub data Piece {
  tag: Text,
  kind: Kind,
  dye: Dye = :white,
  // A plain piece, such as a palm hat, can serve several regions.
  costumes: List<CostumeId> = [],
  set: Text? = none,
  ranges: Ranges = Map(),
  // How far its seams and hem can still be moved by sewing.
  allowance: Allowance = 0,
  is_in_repair: Bool = false,
}
