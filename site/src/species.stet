// The sixteen slugs of the field guide, and the depths at which they live.
import ./polygon { Sides }

pub table Depth | title: Str      | is_hard: Bool | promise: Str {
  pool          | "Rock pool"     | false         | "The diamond rule is all you need."
  kelp          | "Kelp forest"   | false         | "The diamonds start you off, and then you need the polygon."
  twilight      | "Twilight reef" | true          | "No diamond starts with three numbers. Begin with the polygon."
  abyss         | "The abyss"     | true          | "No diamond starts with three numbers, and nothing is cut. Try out factors."
}

// Hexagons live only in the rock pool, since they're too small to need what the other depths
// promise. A slug's frill shades from its `hue` at the top to its `lower_hue` at the bottom.
pub table Species | title: Str         | depth: Depth | sides: Sides | hue: Int | lower_hue: Int {
  apricot         | "Apricot Ruffle"   | :pool        | 6            | 75       | 5
  lemon           | "Lemon Skirt"      | :pool        | 7            | 105      | 40
  coral           | "Coral Dancer"     | :pool        | 8            | 45       | -25
  candy           | "Candy Stripe"     | :pool        | 9            | 10       | -65
  mint            | "Mint Button"      | :kelp        | 7            | 135      | 200
  leaf            | "Leaf Nibbler"     | :kelp        | 8            | 95       | 165
  jade            | "Jade Ribbon"      | :kelp        | 9            | 155      | 235
  harlequin       | "Harlequin"        | :kelp        | 10           | 30       | 160
  lilac           | "Lilac Veil"       | :twilight    | 7            | 345      | 275
  dragon          | "Azure Dragon"     | :twilight    | 8            | 185      | 270
  orchid          | "Orchid Shawl"     | :twilight    | 9            | 395      | 295
  peacock         | "Peacock Gown"     | :twilight    | 10           | 150      | 305
  ember           | "Ember Wisp"       | :abyss       | 7            | 10       | 90
  ghost           | "Ghost Lantern"    | :abyss       | 8            | 255      | 170
  aurora          | "Aurora Drifter"   | :abyss       | 9            | 335      | 165
  empress         | "Midnight Empress" | :abyss       | 10           | 265      | 440
}
