import ../rules/wardrobe { Dye }

// A dot of a piece's color.
pub view Swatch(dye: Dye) {
  <span class="swatch" style.background-color={dye.color}></span>
}
