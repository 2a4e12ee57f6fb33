// The parts of the diagram that never change: the bench, the trailer's steel and the captions.

pub view Scenery() {
  <g aria-hidden="true">
    <rect class="case" x="18" y="70" width="312" height="378" rx="16"/>
    <text class="title" x="38" y="98">"TEST BENCH"</text>
    <Steel/>
    <rect class="case" x="592" y="202" width="56" height="176" rx="10"/>
    <text x="620" y="190">"Junction"</text>
    <rect class="case" x="926" y="72" width="198" height="146" rx="22"/>
    <text class="title" x="936" y="243">"RIGHT LAMP"</text>
    <rect class="case" x="926" y="422" width="198" height="146" rx="22"/>
    <text class="title" x="936" y="408">"LEFT LAMP"</text>
    <text x="900" y="298">"Frame (ground)"</text>
    <text x="474" y="180">"Tongue"</text>
    <text x="438" y="522">"Hinge strap"</text>
    <text x="1136" y="265">"Lug"</text>
    <text x="1136" y="385">"Lug"</text>
    for y in [150, 500] {
      <text x="732" y={y}>"Harness"</text>
      <text x="888" y={y}>"Pigtails"</text>
    }
  </g>
}

view Steel() {
  for y in [6, 600] {
    <rect class="tire" x="740" y={y} width="160" height="34" rx="12"/>
    <path class="tread" d="M752 {y + 17} h140"/>
  }
  <path class="beam" d="M532 156 L440 320 L532 484 Z"/>
  <path class="hinge" d="M546 158 v34 M546 448 v34"/>
  <rect class="beam" x="560" y="52" width="616" height="536" rx="10"/>
  <path class="beam" d="M560 320 H1176"/>
}

// These go over the wires, whose ends they cover.
pub view Fittings() {
  <g aria-hidden="true">
    <path class="feed" d="M170 230 V350"/>
    <path class="shell" d="M1065 110 V180 M1065 145 H1100 M1065 460 V530 M1065 495 H1100"/>
    <path class="posts" d="M70 270 V410"/>
    <rect class="battery" x="34" y="292" width="72" height="96" rx="8"/>
    <text class="sign" x="70" y="317">"+"</text>
    <text class="rating" x="70" y="346">"12 V"</text>
    <text class="sign" x="70" y="378">"−"</text>
    for (x, y) in [(1100, 314), (1100, 326), (560, 524)] key y {
      <circle class="bolt" cx={x} cy={y} r="5.5"/>
    }
  </g>
}
