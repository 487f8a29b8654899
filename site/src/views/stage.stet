// One dance as the audience would see it.
import ../rules/racks { Outfit }
import ../store
import ./figure { Figure, Layer }

pub view Stage(outfits: [Outfit]) {
  <div class="stage">
    <div class="garland" aria-hidden="true">
      for flag in 0..18 { <span></span> }
    </div>
    <div class="line">
      for outfit in outfits key outfit.dancer {
        <figure>
          <Figure layers={layers_of(outfit)}/>
          <figcaption>{store.register.dancers[outfit.dancer].name}</figcaption>
        </figure>
      }
      if outfits.is_empty() { <p>"Nobody is in this dance yet."</p> }
    </div>
  </div>
}

fn layers_of(outfit: Outfit) -> List<Layer> {
  outfit.needs.map(at => {
    Layer { kind: store.report.plan.needs[at].slot.kind, dye: store.report.piece_at(at)?.dye }
  })
}
