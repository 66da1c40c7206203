// Pictures of stones. `span` is the length that fills a picture, so those that share one are to
// scale.
import ../rules/stone { Color, Cut, Stone }
import ./facets { Drawing, extent, jewel, pebble }

table paint(color: Color) -> Literal {
  :blue      => "#2f62e8"
  :purple    => "#9350d8"
  :pink      => "#f56fa8"
  :red       => "#dc2343"
  :orange    => "#f5862e"
  :yellow    => "#e9bd35"
  :green     => "#2aa566"
  :brown     => "#a2663a"
  :gray      => "#8a93a0"
  :colorless => "#d5e4ee"
  :milky     => "#d9d7c6"
}

pub fn longest(stones: [Stone]) -> F64 { stones.map(stone => extent(stone).0).max() else 1.0 }

pub view RoughGem(stone: Stone, number: Int, span: F64) {
  <Frame stone={stone} span={span}><Pebble stone={stone} number={number}/></Frame>
}

pub view PolishedGem(stone: Stone, cut: Cut, span: F64) {
  <Frame stone={stone} span={span}><Jewel stone={stone} cut={cut}/></Frame>
}

// A polished stone lying inside the piece that it may be from.
pub view GemInRough(piece: Stone, number: Int, stone: Stone, cut: Cut) {
  <Frame stone={piece} span={longest([piece, stone])}>
    <g class="ghost"><Pebble stone={piece} number={number}/></g>
    <Jewel stone={stone} cut={cut}/>
  </Frame>
}

// A speck beside a boulder would vanish, so no stone is drawn at less than a quarter of the frame.
view Frame(stone: Stone, span: F64, children: view()) {
  half = min(span, extent(stone).0 * 4.0) * 0.58

  <svg class="gem" viewBox="{-half} {-half} {half * 2.0} {half * 2.0}" aria-hidden="true">
    children()
  </svg>
}

view Pebble(stone: Stone, number: Int) {
  <g class="pebble"><Faces drawing={pebble(stone, number)} color={stone.color}/></g>
}

view Jewel(stone: Stone, cut: Cut) {
  <g class="jewel">
    <Faces drawing={jewel(stone, cut)} color={stone.color}/>
    if cut == :cabochon {
      (length, width) = extent(stone)
      <ellipse
        cx={-length * 0.03}
        cy={-width * 0.05}
        rx={length * 0.41}
        ry={width * 0.38}
        fill="white"
        opacity="0.2"
      />
      <ellipse
        cx={-length * 0.13}
        cy={-width * 0.22}
        rx={length * 0.17}
        ry={width * 0.09}
        fill="white"
        opacity="0.75"
      />
    }
  </g>
}

view Faces(drawing: Drawing, color: Color) {
  <polygon class="outline" points={drawing.outline} fill={paint(color)}/>
  for index, facet in drawing.facets key index {
    <polygon
      class="facet"
      points={facet.points}
      fill={if facet.light > 0.0 { "white" } else { "black" }}
      fill-opacity={facet.light.abs() * 0.62}
    />
  }
}
