// A running track that shows progress, with words in its infield.

// One lap goes counterclockwise from the finish line.
const lap: Literal = "M160 154 H230 A64 64 0 0 0 230 26 H90 A64 64 0 0 0 90 154 Z"

pub view Track(percent: Int, children: view()) {
  <div class="track">
    <svg viewBox="0 0 320 180" aria-hidden="true">
      <rect class="lanes" x="2" y="2" width="316" height="176" rx="88"/>
      <rect class="line" x="18" y="18" width="284" height="144" rx="72"/>
      <rect class="line" x="34" y="34" width="252" height="112" rx="56"/>
      <rect class="grass" x="50" y="50" width="220" height="80" rx="40"/>
      <path class="finish" d="M160 130 V178"/>
      if percent > 0 {
        <path class="walked" d={lap} pathLength="100" stroke-dasharray="{min(percent, 100)} 100"/>
      }
    </svg>
    <p class="infield">children()</p>
  </div>
}
