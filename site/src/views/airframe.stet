// The outline of a light aircraft, level on its scales. It stands for any type.
import ../ruler { Ruler }

const ground = 262.0

pub view Airframe(axis: Ruler, has_tailwheel: Bool) {
  <g class="airframe">
    if has_tailwheel {
      <path class="strut" d="M176 208 190 240 236 212M672 174 700 190"/>
      <path class="detail" d="M684 203H716M690 203 676 262M710 203 724 262M683 232H717"/>
      <Wheel x={axis.single_x} y={193.0} radius={9.0}/>
    } else {
      <path class="strut" d="M142 204 132 246M262 212 272 242"/>
      <Wheel x={axis.single_x} y={ground - 16.0} radius={16.0}/>
    }
    <path d="M480 141 596 129Q612 126 622 113L678 48Q682 44 688 44H738Q745 44 742 52L702 157Z"/>
    <path d="M72 152C90 143 130 140 172 138L215 102 335 104C365 112 385 131 420 136L700 156Q714 164 700 173L360 208C300 215 200 216 150 210 110 205 80 192 72 178Z"/>
    <ellipse cx="64" cy="165" rx="3.5" ry="70"/>
    <path d="M72 152Q54 154 44 165 54 176 72 178Z"/>
    <path
      class="glass"
      d="M174 138 214 105 208 141ZM228 112H282V144H219ZM293 112H330Q346 122 348 143H293Z"
    />
    <path class="detail" d="M150 140V210M213 150 208 202H286V150M270 158H280"/>
    <path d="M205 100C205 89 235 84 262 86 295 88 325 96 354 105L220 106Q205 106 205 100Z"/>
    <path d="M608 162C618 154 660 155 738 163 660 168 618 168 608 162Z"/>
    <path class="strut" d="M240 107 200 204"/>
    <Wheel x={axis.main_x} y={ground - 20.0} radius={20.0}/>
    for x in [axis.single_x, axis.main_x] key "{x}" {
      <rect x={x - 34.0} y={ground} width="68" height="9" rx="2"/>
    }
  </g>
}

view Wheel(x: F64, y: F64, radius: F64) {
  <circle cx={x} cy={y} r={radius}/>
  <circle class="detail" cx={x} cy={y} r={radius * 0.4}/>
}
