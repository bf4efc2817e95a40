// The picture of the mill. Each stream is as wide as the weight that it carries.
import ./balance { Flows }

const feed_width = 30.0
const widest_stream = 56.0
const line_y = 180.0

pub view LoopDrawing(flows: Flows, is_overloaded: Bool) {
  live scale = min(feed_width / F64(flows.fed), widest_stream / F64(flows.ground))

  <svg
    viewBox="0 0 800 235"
    role="img"
    aria-label="Turmeric goes through the grinder to the screen, which sends fine powder to the bag and the rest back to the grinder."
  >
    <ReturnStream width={F64(flows.returned) * @scale}/>
    <Stream kind="fed" from={80.0} to={280.0} width={F64(flows.fed) * @scale}/>
    <Stream kind="ground" from={280.0} to={520.0} width={F64(flows.ground) * @scale}/>
    <Stream kind="bagged" from={520.0} to={720.0} width={F64(flows.bagged) * @scale}/>
    <g transform="translate(80 {line_y})"><Basket/></g>
    <g transform="translate(280 {line_y})" class.overloaded={is_overloaded}><Millstone/></g>
    <g transform="translate(520 {line_y})"><Sifter/></g>
    <g transform="translate(720 {line_y})"><Bag/></g>
  </svg>
}

// How far each lane of grains is from the middle of a stream.
fn lanes(width: F64) -> List<F64> {
  count = (width / 7.0).round().to_int_clamped(0, 8)
  List.filled_by(count, lane => width * ((F64(lane) + 0.5) / F64(count) - 0.5))
}

view Stream(kind: Literal, from: F64, to: F64, width: F64) {
  <g class={kind}>
    <path class="stream" d="M{from} {line_y} H{to}" stroke-width={width}/>
    for lane, offset in lanes(width) key lane {
      <path class="grains" d="M{from - F64(lane * 13 % 31)} {line_y + offset} H{to}"/>
    }
  </g>
}

view ReturnStream(width: F64) {
  <g class="returned">
    <ReturnPath offset={0.0} class="stream" stroke-width={width}/>
    for lane, offset in lanes(width) key lane { <ReturnPath offset={offset} class="grains"/> }
    <path class="arrow" d="M420 {46.0 + width / 2.0} h-40 m7 -5 l-7 5 l7 5"/>
  </g>
}

view ReturnPath(offset: F64, ...path) {
  radius = 50.0 + offset
  <path
    d="M{520.0 + offset} {line_y} V82 a{radius} {radius} 0 0 0 {-radius} {-radius} H330 a{radius} {radius} 0 0 0 {-radius} {radius} V{line_y}"
    ...
  />
}

view Basket() {
  <path class="root behind" d="M-34 -22 q4 -20 22 -24 M4 -24 q10 -26 26 -22 M-8 -26 l6 -30"/>
  <path
    class="root"
    d="M-24 -24 q12 -16 34 -14 M-6 -37 l-10 -16 M14 -24 q10 -12 24 -8 M8 -38 l9 -15"
  />
  <path class="wicker" d="M-50 -24 H50 L39 38 q-1 8 -10 8 H-29 q-9 0 -10 -8 Z"/>
  <path
    class="weave"
    d="M-45 -4 H45 M-42 13 H42 M-39 30 H39 M-25 -20 L-19 45 M0 -20 V45 M25 -20 L19 45"
  />
  <rect class="wicker" x="-54" y="-29" width="108" height="10" rx="5"/>
}

view Millstone() {
  <circle class="housing" r="50"/>
  <g class="turning">
    <circle class="stone" r="42"/>
    for furrow in 0..8 {
      <path
        class="furrow"
        transform="rotate({furrow * 45})"
        d="M5 -11 V-38 M13 -20 V-36 M21 -27 V-32"
      />
    }
    <rect class="housing" x="-6" y="-6" width="12" height="12" rx="2"/>
  </g>
}

view Sifter() {
  <g class="shaking">
    <circle class="cloth" r="46"/>
    for wire in -4..=4 {
      at = F64(wire) * 9.5
      reach = (46.0 * 46.0 - at * at).sqrt()
      <path class="wire" d="M{at} {-reach} V{reach} M{-reach} {at} H{reach}"/>
    }
    <circle class="rim" r="46"/>
  </g>
}

view Bag() {
  <path class="heap" d="M-36 -34 Q-14 -44 -5 -58 q5 -6 10 0 Q14 -44 36 -34 Z"/>
  <path
    class="sack"
    d="M-38 -28 C-50 0 -50 28 -46 42 q0 6 10 6 H36 q10 0 10 -6 C50 28 50 0 38 -28 Z"
  />
  <rect class="sack" x="-44" y="-37" width="88" height="14" rx="7"/>
  <circle class="heap" cy="13" r="19"/>
  <path class="leaf" d="M-9 23 C-12 8 -2 2 10 3 C11 15 4 24 -9 23 Z"/>
}
