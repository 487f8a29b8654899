.figure { display: block; width: 100%; overflow: visible; }
.shadow { fill: #0004; }
.skin { fill: #c98f62; }
.hair { fill: #2d1a17; stroke: #fff2; }

.limb {
  fill: none;
  stroke: #c98f62;
  stroke-width: 9;
  stroke-linecap: round;
  stroke-linejoin: round;
}
.arm { stroke-width: 7; }
.tights { stroke: #6f6880; }
.top { fill: #d9d3dd; }

.garment { stroke: #0005; stroke-width: 0.8; stroke-linejoin: round; transition: fill 0.3s; }
.garment[data-dye="black"] { stroke: #fff6; }

.seam, .ribbon, .studs, .flowers { fill: none; }
.seam { stroke: #0002; stroke-width: 1; }
.ribbon { stroke: #fff8ec; stroke-width: 3.2; }
.ribbon.second { stroke: #ffd23f; }
.ribbon.third { stroke: #15b8a6; }
.studs { stroke: #e8e4da; stroke-width: 2.2; stroke-dasharray: 0 5; stroke-linecap: round; }
.flowers { stroke: #f0498f; stroke-width: 6; stroke-dasharray: 0 9; stroke-linecap: round; }

/* White cloth is trimmed with lace, and black with flowers. */
[data-dye="white"] .ribbon { stroke: #d8ccb8; stroke-dasharray: 3 2; }
[data-dye="yellow"] .ribbon.second { stroke: #e9338f; }
[data-dye="turquoise"] .ribbon.third, [data-dye="green"] .ribbon.third { stroke: #e9338f; }
[data-dye="black"] .ribbon { stroke: #f0498f; stroke-width: 6.5; stroke-dasharray: 0 9; stroke-linecap: round; }
[data-dye="black"] .ribbon.second { stroke: #ffd23f; }
[data-dye="black"] .ribbon.third { stroke: #f47b20; }

.missing { fill: #ffffff1a; stroke: #ffb4a8; stroke-width: 1.6; stroke-dasharray: 4 4; }
.missing :is(.seam, .ribbon, .studs, .flowers) { display: none; }
