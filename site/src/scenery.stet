// Bubbles and weed, behind everything else.
pub view Scenery() {
  <div class="scenery" aria-hidden="true">
    <svg viewBox="0 0 1600 500" preserveAspectRatio="xMidYMax slice">
      for i, x in [20, 70, 135, 520, 575, 1040, 1095, 1470, 1530, 1585] key i {
        <g transform="translate({x} 510) scale({if i % 2 == 0 { 1 } else { -1 }} {0.6 + F64(i * 7 % 5) * 0.1})">
          <path d="M-12,0 C-44,-90 26,-160 -8,-250 C-34,-330 22,-400 6,-490 C52,-400 4,-330 26,-250 C56,-160 -8,-90 16,0Z"/>
        </g>
      }
    </svg>
    for i in 0..12 {
      <span
        style.left="{(i * 37 + 6) % 100}%"
        style.width="{6 + i * 5 % 13}px"
        style.animation-duration="{17 + i * 7 % 11}s"
        style.animation-delay="{i * -9}s"
      ></span>
    }
  </div>
}
