// The slug itself, which is only decoration: its frilly edges, body, gills and face.
import ./band { last_column }
import ./geometry { body_path, on_slug, slug_scale }
import ./polygon { Sides }

pub view Creature(sides: Sides, is_happy: Bool) {
  last = last_column(sides)
  head = on_slug(sides, 0, 1).x - 78.0 * slug_scale(sides)
  gills = on_slug(sides, last, 1).x + 66.0 * slug_scale(sides)

  <g aria-hidden="true" class.happy={is_happy}>
    <Lobes sides={sides} is_front={false}/>
    <path class="body" d={body_path(sides)}/>
    <Lobes sides={sides} is_front/>
    <g transform="translate({gills} 4) scale({slug_scale(sides)})"><Gills/></g>
    <g transform="translate({head} 10) scale({slug_scale(sides)})"><Head is_happy={is_happy}/></g>
  </g>
}

// The face by itself, for a screen that's too narrow for the whole slug.
pub view Portrait(is_happy: Bool) {
  <svg viewBox="-66 -108 122 160" aria-hidden="true"><Head is_happy={is_happy}/></svg>
}

// The front lobes carry the borders' ones, and the back ones fill the gaps between them.
view Lobes(sides: Sides, is_front: Bool) {
  for span in [1, sides - 1] {
    for column in 0..=last_column(sides) if (column % 2 == span % 2) == is_front {
      <g
        class.lower={span > 1}
        transform="translate({on_slug(sides, column, span).text()}) scale(1 {if span > 1 { -1 } else { 1 }})"
      >
        <Lobe column={column} is_front={is_front}/>
      </g>
    }
  }
}

view Lobe(column: Int, is_front: Bool) {
  <g class="lobe" class.front={is_front} style.animation-delay="{column * 260 - 6000}ms">
    if is_front {
      <path d="M-27,8 C-40,-10 -32,-32 -17,-29 C-11,-42 11,-42 17,-29 C32,-32 40,-10 27,8 Q0,12 -27,8Z"/>
    } else {
      <path d="M-26,6 C-46,-20 -36,-46 -19,-43 C-12,-59 12,-59 19,-43 C36,-46 46,-20 26,6Z"/>
      <circle cy="-40" r="3.5"/>
    }
  </g>
}

view Gills() {
  for i in 0..5 {
    <g transform="rotate({i * 27 - 22})">
      <g class="plume" style.animation-delay="{i * -500}ms">
        <path d="M0,0 C-15,-20 -13,-48 0,-60 C13,-48 15,-20 0,0Z"/>
        <path class="vein" d="M0,-6 V-50 M0,-22 l-6,-8 M0,-22 l6,-8 M0,-35 l-5,-8 M0,-35 l5,-8"/>
      </g>
    </g>
  }
  <circle class="spot" r="7"/>
}

view Head(is_happy: Bool) {
  for lean in [-20, 14] {
    <g transform="translate({lean - 6} -34) rotate({lean})">
      <g class="plume" style.animation-delay="{lean * 60}ms">
        <path d="M-5,4 C-5,-14 -14,-30 -10,-52 C-7,-72 7,-72 10,-52 C14,-30 5,-14 5,4Z"/>
        <path class="vein" d="M-7,-28 q7,4 14,0 M-8,-39 q8,4 16,0 M-7,-50 q7,4 14,0"/>
      </g>
    </g>
  }
  <path
    class="face"
    d="M-56,8 C-56,-28 -34,-46 -6,-46 C24,-46 46,-26 46,4 C46,34 22,46 -8,46 C-36,46 -56,36 -56,8Z"
  />
  for x in [-30, 10] {
    <ellipse class="cheek" cx={x * 7 / 5 + 4} cy="16" rx="8" ry="5"/>
    if is_happy {
      <path class="ink" d="M{x - 7},2 q7,-11 14,0"/>
    } else {
      <g class="eye">
        <ellipse cx={x} cy="-1" rx="5.5" ry="7"/>
        <circle cx={x + 1} cy="-4" r="2" fill="white"/>
      </g>
    }
  }
  <path class="ink" d={if is_happy { "M-21,14 q11,17 22,0" } else { "M-17,15 q7,7 14,0" }}/>
}
