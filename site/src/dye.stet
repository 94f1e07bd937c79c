pub table Dye    | title: Str {
  methylene_blue | "methylene blue"
  allura_red     | "Allura red"
  fast_green     | "fast green"
  crystal_violet | "crystal violet"
  orange_g       | "orange G"
}
