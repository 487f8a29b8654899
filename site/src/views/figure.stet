// A paper doll, dressed in the colors of the pieces that it's given.
import ../rules/wardrobe { Dye, Kind }

// A layer with no dye is a missing piece, and is drawn as a dashed outline.
pub data Layer { key kind: Kind, dye: Dye? }

pub view Figure(layers: [Layer]) {
  live holds_skirt = layers.any(layer => layer.kind is :skirt | :dress)

  <svg class="figure" viewBox="0 0 160 204" aria-hidden="true">
    <ellipse class="shadow" cx="80" cy="197" rx={if @holds_skirt { 52 } else { 30 }} ry="5"/>
    <Doll holds_skirt={@holds_skirt}/>
    for layer in layers {
      <g
        class="garment"
        class.missing={layer.dye is none}
        data-kind={layer.kind}
        data-dye={layer.dye}
        style.fill={layer.dye?.color}
      >
        <Garment kind={layer.kind} holds_skirt={@holds_skirt}/>
      </g>
    }
  </svg>
}

// Under the costume, the doll wears a rehearsal top and tights.
view Doll(holds_skirt: Bool) {
  <path class="limb" d="M80 48v14"/>
  <path class="limb tights" d="M73 104 72 188M87 104 88 188"/>
  if holds_skirt {
    <path class="limb arm" d="M68 66Q42 80 14 66M92 66Q118 80 146 66"/>
    <circle class="hair" cx="80" cy="26" r="7"/>
  } else {
    <path class="limb arm" d="M66 66 50 88 68 103M94 66 110 88 92 103"/>
  }
  <path class="top" d="M66 61h8q6 6 12 0h8l-4 34 2 12H68l2-12Z"/>
  <path class="hair" d="M67 185h10v12H62q0-5 5-6ZM93 185H83v12h15q0-5-5-6Z"/>
  <circle class="hair" cx="80" cy="39" r="13"/>
  <path class="skin" d="M69 42q8-2 11-9 3 7 11 9a11 12 0 0 1-22 0Z"/>
}

view Garment(kind: Kind, holds_skirt: Bool) {
  match kind {
    :blouse => <Blouse/>
    :skirt => <Skirt/>
    :dress => { <Blouse/> <Skirt/> }
    :shirt => {
      <path d="M64 60h32l-4 46H68Z"/>
      <Sleeves holds_skirt={holds_skirt}/>
      <path class="seam" d="M74 60l6 7 6-7M80 67v36"/>
    }
    :trousers => {
      <path d="M68 100h24l4 20-1 66H83l-3-62-3 62H65l-1-66Z"/>
      <path class="studs" d="M67 118l1 64M93 118l-1 64"/>
    }
    :jacket => {
      <path d="M74 59l6 24 6-24 10 1-3 39H67l-3-39Z"/>
      <Sleeves holds_skirt={holds_skirt}/>
      <path class="studs" d="M71 68l3 27M89 68l-3 27"/>
    }
    :apron => {
      <path d="M69 94h22q12 20 11 38-22 14-44 0-1-18 11-38Z"/>
      <path class="flowers" d="M67 125q13 9 27 0"/>
    }
    :sash => <path d="M66 97h28v9l4 26-7 1-3-27H66Z"/>
    :rebozo => <path d="M66 59q-14 10-26 12l-2 46 12 2 3-38q14-4 20-21ZM94 59q14 10 26 12l2 46-12 2-3-38q-14-4-20-21Z"/>
    :sarape => {
      <path d="M60 60h13l7 9 7-9h13l4 66H56Z"/>
      <path class="ribbon" d="M59 84h42M58 112h44"/>
      <path class="ribbon second" d="M58 92h44M58 104h44"/>
    }
    :headpiece => <path d="M62 42a7 7 0 0 1 1-12 7 7 0 0 1 9-9 9 9 0 0 1 16 0 7 7 0 0 1 9 9 7 7 0 0 1 1 12q-4-15-18-15T62 42Z"/>
    :hat => {
      <path d="M44 25q12 5 25 3 2-22 11-22t11 22q13 2 25-3-4 13-36 13T44 25Z"/>
      <path class="studs" d="M52 30q28 8 56 0"/>
    }
  }
}

view Blouse() {
  <path d="M72 58q8 7 16 0l10 2 15 9-4 11-16-4-3 20H70l-3-20-16 4-4-11 15-9Z"/>
  <path class="ribbon" d="M64 63q16 22 32 0"/>
}

view Skirt() {
  <path d="M70 93Q38 92 13 67-6 150 48 178q32 12 64 0 54-28 35-111-25 25-57 26Z"/>
  <path class="seam" d="M70 96 18 128M73 97 44 170M80 97v84M87 97l29 73M90 96l52 32"/>
  <path class="ribbon" d="M19 74Q4 146 51 171q29 11 58 0 47-25 32-97"/>
  <path class="ribbon second" d="M26 80Q15 142 54 164q26 10 52 0 39-22 28-84"/>
  <path class="ribbon third" d="M33 84Q26 138 57 157q23 9 46 0 31-19 24-73"/>
}

view Sleeves(holds_skirt: Bool) {
  if holds_skirt {
    <path d="M66 60Q44 73 24 66l-3 9q24 8 47-2ZM94 60q22 13 42 6l3 9q-24 8-47-2Z"/>
  } else {
    <path d="M64 60 44 88l17 16 6-7-11-10 12-13ZM96 60l20 28-17 16-6-7 11-10-12-13Z"/>
  }
}
