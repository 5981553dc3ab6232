path, ellipse {
  stroke: var(--ink);
  stroke-width: 2.5;
  stroke-linecap: round;
  stroke-linejoin: round;
}

.shadow { fill: #33261a2e; stroke: none }
.coat { fill: var(--coat) }
.face { fill: #f6d6b3; stroke-width: 2 }
.eye { stroke-width: 4 }
.crease { fill: none; stroke-width: 2 }
.book { fill: var(--parchment-light); stroke-width: 2 }
.beak { fill: #f08a1c; stroke-width: 2 }
.legs { fill: none; stroke: #b9550a; stroke-width: 4 }

.feather { fill: #fffdf6 }
.plumage { fill: #b98a58 }
.hay { fill: #e3c25e }
.straw { fill: none; stroke: #9c7a22 }
.trunk { fill: #84593a }
.leaves { fill: #5f9150 }
.apples { stroke: #d8452e; stroke-width: 10 }
.water { fill: #6fb3ad }
.ripples { fill: none; stroke: #e3f4ee; stroke-width: 3 }
.reeds { fill: none; stroke: #2f5a2b; stroke-width: 3 }
.rushes { stroke: #5d3b20; stroke-width: 7 }
