// The made-up company that a first visit shows. Its gala has a few problems on purpose.
import time
import ./rules/fit { Body, Measure, Ranges, Span }
import ./rules/register { Register }
import ./rules/show { Dance, DanceId, Length, Seconds, Show, Slot }
import ./rules/wardrobe { Costume, CostumeId, Dancer, Dye, Kind, Piece, PieceId }

// Each list has a number for every Measure, in order: height, chest, waist, hips and head.
table Cut | smallest: List<Int>     | largest: List<Int> {
  her_s   | [152, 80, 60, 86, 52]   | [164, 87, 68, 95, 57]
  her_m   | [157, 86, 66, 92, 53]   | [169, 93, 74, 101, 58]
  her_l   | [160, 92, 72, 98, 54]   | [174, 100, 80, 108, 59]
  his_s   | [163, 88, 72, 88, 55]   | [173, 97, 81, 98, 57]
  his_m   | [169, 95, 79, 94, 56]   | [180, 104, 88, 104, 59]
  his_l   | [174, 102, 86, 100, 58] | [187, 112, 96, 111, 61]
}

const dancers: List<(Text, List<Int>)> = [
  ("Lupita Arámbula", [158, 84, 64, 91, 54]),
  ("Ximena Orozco", [163, 89, 70, 97, 55]),
  ("Itzel Navarro", [160, 86, 67, 94, 54]),
  ("Citlali Ruiz", [168, 96, 76, 103, 56]),
  ("Marisol Gaytán", [165, 91, 72, 99, 55]),
  ("Renata Plascencia", [170, 98, 83, 106, 57]),
  ("Paloma Íñiguez", [155, 82, 62, 89, 53]),
  ("Emiliano Ríos", [175, 99, 83, 98, 57]),
  ("Chuy Barragán", [168, 93, 77, 93, 56]),
  ("Tadeo Covarrubias", [183, 107, 90, 105, 60]),
  ("Mateo Zepeda", [172, 96, 80, 96, 57]),
  ("Nacho Villaseñor", [178, 103, 87, 102, 58]),
]

pub fn company() -> Register {
  var register = Register { ..Register(), is_sample: true }
  for (name, sizes) in dancers {
    body: Body = Map.of(Measure.all, measure => (measure, sizes[Int(measure)]))
    register.put_dancer(Dancer { name, body })
  }

  add_jalisco(edit register)
  add_other_regions(edit register)
  add_history(edit register)
  add_gala(edit register)
  register
}

fn add_jalisco(edit register: Register) {
  ranchera = [
    register.put_costume(Costume {
      name: "Jalisco ranchera",
      kinds: [:blouse, :skirt, :headpiece],
      matched: [:blouse, :skirt],
    }),
  ]
  dresses: List<(Text, Dye, Cut)> = [
    ("Rosa mexicano", :pink, :her_s),
    ("Girasol", :yellow, :her_m),
    ("Turquesa", :turquoise, :her_s),
    ("Jacaranda", :purple, :her_l),
    ("Cempasúchil", :orange, :her_m),
    ("Agave", :green, :her_l),
  ]
  for (set, dye, cut) in dresses {
    stock(edit register, "JB", :blouse, dye, ranchera, [cut], set: set)
    stock(edit register, "JF", :skirt, dye, ranchera, [cut], set: set)
    stock(edit register, "TR", :headpiece, dye, ranchera, [cut])
  }

  suit: List<Kind> = [:trousers, :jacket, :hat]
  charro = [
    register.put_costume(Costume {
      name: "Jalisco charro",
      kinds: suit,
      matched: suit,
      is_uniform: true,
    }),
  ]
  suits: List<(Text, Dye, List<Cut>)> = [
    ("Gala negro", :black, [:his_s, :his_m, :his_l]),
    ("Faena café", :brown, [:his_m, :his_m]),
  ]
  for (set, dye, cuts) in suits {
    stock(edit register, "CP", :trousers, dye, charro, cuts, set: set)
    stock(edit register, "CS", :jacket, dye, charro, cuts, set: set)
    stock(edit register, "SC", :hat, dye, charro, cuts, set: set)
  }
}

// Veracruz and Michoacán share their rebozos, their white cotton and their palm hats.
fn add_other_regions(edit register: Register) {
  jarocha =
    register.put_costume(Costume { name: "Veracruz jarocha", kinds: [:dress, :apron, :rebozo] })
  jarocho = register.put_costume(Costume {
    name: "Veracruz jarocho",
    kinds: [:shirt, :trousers, :sash, :hat],
  })

  guare =
    register.put_costume(Costume { name: "Michoacán guare", kinds: [:blouse, :skirt, :rebozo] })
  viejito = register.put_costume(Costume {
    name: "Michoacán viejito",
    kinds: [:shirt, :trousers, :sarape, :hat],
  })

  chiapas = register.put_costume(Costume { name: "Chiapaneca", kinds: [:dress, :headpiece] })

  stock(edit register, "VV", :dress, :white, [jarocha], [:her_s, :her_m, :her_l])
  stock(edit register, "VD", :apron, :black, [jarocha], [:her_s, :her_m, :her_l])
  stock(edit register, "MB", :blouse, :white, [guare], [:her_s, :her_m, :her_l])
  stock(edit register, "MF", :skirt, :red, [guare], [:her_s, :her_m, :her_l])
  for dye in [Dye.red, :blue, :pink, :purple] {
    stock(edit register, "RB", :rebozo, dye, [jarocha, guare], [:her_m])
  }

  men: List<Cut> = [:his_s, :his_m, :his_m, :his_m, :his_l]
  stock(edit register, "CM", :shirt, :white, [jarocho, viejito], men)
  stock(edit register, "PM", :trousers, :white, [jarocho, viejito], men)
  stock(edit register, "SP", :hat, :straw, [jarocho, viejito], [:his_s, :his_m, :his_m, :his_l])
  stock(edit register, "FJ", :sash, :red, [jarocho], [:his_s, :his_m, :his_l])
  for dye in [Dye.orange, :green, :blue] {
    stock(edit register, "SR", :sarape, dye, [viejito], [:his_m])
  }

  stock(edit register, "CH", :dress, :black, [chiapas], [:her_s, :her_s, :her_m, :her_m, :her_l])
  for dye in [Dye.red, :yellow, :pink, :orange] {
    stock(edit register, "FL", :headpiece, dye, [chiapas], [:her_m])
  }
}

// Adds a piece in each cut, tagged with the prefix and the next number.
fn stock(
  edit register: Register,
  prefix: Str,
  kind: Kind,
  dye: Dye,
  costumes: [CostumeId],
  cuts: [Cut],
  set: Text? = none,
) {
  for cut in cuts {
    number = register.pieces.count((_, it) => it.tag.starts_with("{prefix}-")) + 1
    ranges: Ranges = Map.of(
      kind.measures,
      it => (it, Span { low: cut.smallest[Int(it)], high: cut.largest[Int(it)] }),
    )
    allowance = if kind.is_accessory { 0 } else { 4 }
    register.put_piece(Piece {
      tag: "{prefix}-{number}",
      kind,
      dye,
      costumes,
      set,
      ranges,
      allowance,
    })
  }
}

fn add_history(edit register: Register) {
  history = [
    ("Lupita", "JB-1 JF-1 TR-1 VV-1 VD-1 RB-1"),
    ("Ximena", "JB-5 JF-5 TR-5 VV-2 VD-2 CH-4"),
    ("Itzel", "JB-3 JF-3 TR-3 MB-2 MF-2"),
    ("Citlali", "JB-4 JF-4 TR-4 VV-3 VD-3"),
    ("Marisol", "JB-2 JF-2 TR-2 CH-3"),
    ("Renata", "JB-6 TR-6"),
    ("Emiliano", "CP-2 CS-2 SC-2 CM-2 PM-2"),
    ("Chuy", "CP-1 CS-1 SC-1 CM-1 PM-1 SP-1"),
    ("Tadeo", "CP-3 CS-3 SC-3 CM-5 PM-5 SP-4"),
  ]
  for (name, tags) in history {
    wore = tags.words().list().map(tag => tagged(register, tag))
    id = named(register, name)
    register.dancers[id].wore = wore
  }
}

fn add_gala(edit register: Register) {
  program: List<(Text, Length, Seconds, Text)> = [
    (
      "El Son de la Negra",
      210,
      30,
      "ranchera: Lupita Ximena Citlali Renata; charro: Emiliano Chuy Tadeo",
    ),
    ("Danza de los Viejitos", 270, 40, "viejito: Mateo Nacho"),
    ("Las Chiapanecas", 200, 30, "Chiapaneca: Itzel Marisol Paloma Ximena"),
    ("La Bamba", 240, 900, "jarocha: Lupita Citlali; jarocho: Emiliano Chuy Tadeo"),
    ("La Bruja", 220, 30, "jarocha: Paloma Ximena Citlali"),
    ("Jarabe Michoacano", 260, 45, "guare: Itzel Renata; viejito: Mateo Nacho"),
    ("El Gavilancillo", 190, 30, "ranchera: Lupita Ximena; charro: Emiliano Tadeo"),
    (
      "Jarabe Tapatío",
      230,
      30,
      "ranchera: Lupita Ximena Itzel Citlali Marisol; charro: Emiliano Chuy Tadeo",
    ),
  ]

  var gala = Show { name: "Gala at the Teatro Degollado", date: time.Date.parse("2027-03-14") }
  for (title, length, pause, lines) in program {
    var dance = Dance { id: DanceId(register.new_id()), title, length, pause }
    for line in lines.split(';') {
      (costume, names) = line.cut(':')
      for name in (names else "").words() {
        dance.cast[named(register, name)] = costume_for(register, costume.trim())
      }
    }

    gala.dances.push(dance)
  }

  slot = Slot {
    dance: gala.dances[0].id,
    dancer: named(register, "Lupita"),
    costume: costume_for(register, "ranchera"),
    kind: :skirt,
  }

  gala.pins[slot] = tagged(register, "JF-1")
  register.put_show(gala)
}

fn named(register: Register, first_name: Str) -> wardrobe.DancerId {
  register.dancers.keys().first_where(id => register.dancers[id].name.starts_with(first_name))
    else panic("no such dancer")
}

fn costume_for(register: Register, last_word: Str) -> CostumeId {
  register.costumes.keys().first_where(id => register.costumes[id].name.ends_with(last_word))
    else panic("no such costume")
}

fn tagged(register: Register, tag: Str) -> PieceId {
  register.pieces.keys().first_where(id => register.pieces[id].tag == tag) else panic("no such tag")
}
