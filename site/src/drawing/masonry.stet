// The pieces that the cathedral is drawn from. They're measured in tenths of a meter, with y upward
// from the ground, and `x` is the middle of a piece unless it has a `left`.

pub view Wall(left: Int, right: Int, bottom: Int = 0, top: Int) {
  <rect class="stone" x={left} y={bottom} width={right - left} height={top - bottom}/>
  <rect fill="url(#ashlar)" x={left} y={bottom} width={right - left} height={top - bottom}/>
}

pub view Roof(left: Int, right: Int, bottom: Int, top: Int) {
  <rect class="lead" x={left} y={bottom} width={right - left} height={top - bottom}/>
  <rect fill="url(#rolls)" x={left} y={bottom} width={right - left} height={top - bottom}/>
}

// A molding that runs along a wall.
pub view Course(left: Int, right: Int, y: Int) {
  <rect class="dressed" x={left - 2} y={y - 1} width={right - left + 4} height="3"/>
}

pub view Parapet(left: Int, right: Int, y: Int) {
  <rect class="dressed" x={left} y={y} width={right - left} height="11"/>
  <path class="piercing" d="M{left + 5} {y + 6} H{right - 3}"/>
  <Course left={left} right={right} y={y}/>
}

pub view Pinnacle(x: Int, bottom: Int, height: Int, half_width: Int = 4) {
  shoulder = bottom + height * 2 / 5
  (left, right) = (x - half_width, x + half_width)

  <path
    class="dressed"
    d="M{left} {bottom} V{shoulder} L{x} {bottom + height} L{right} {shoulder} V{bottom} Z"
  />
  <path class="shade" d="M{x} {shoulder} V{bottom + height} L{right} {shoulder} Z"/>
  <path class="line" d="M{left - 1} {shoulder} H{right + 1} M{x - 2} {bottom + height - 2} h4"/>
}

pub view Buttress(x: Int, bottom: Int = 0, top: Int, half_width: Int = 5) {
  (left, width) = (x - half_width, half_width * 2)

  <rect class="shade" x={left + width} y={bottom} width="3" height={top - bottom}/>
  <rect class="dressed" x={left} y={bottom} width={width} height={top - bottom}/>
  for y in bottom + 30..top by 45 { <path class="line" d="M{left} {y} h{width} m0 3 h-{width}"/> }
}

pub view Gable(x: Int, half_width: Int, bottom: Int, top: Int) {
  outline = "M{x - half_width} {bottom} L{x} {top} L{x + half_width} {bottom}"

  <path class="stone" d={outline}/>
  <path fill="url(#ashlar)" d={outline}/>
  <path class="coping" d={outline}/>
}

// The outline of an opening with a pointed arch.
fn arch(x: Int, bottom: Int, half_width: Int, height: Int) -> Text {
  radius = half_width * 2
  springing = bottom + height - half_width * 7 / 4
  "M{x - half_width} {bottom} V{springing} A{radius} {radius} 0 0 0 {x} {bottom + height} "
    + "A{radius} {radius} 0 0 0 {x + half_width} {springing} V{bottom} Z"
}

// Two lights under one arch, with a circle above them.
pub view GlazedWindow(x: Int, bottom: Int, height: Int, half_width: Int = 14) {
  light = half_width / 2 - 1
  light_height = height - half_width * 3 / 2

  <path class="dressed" d={arch(x, bottom, half_width, height)}/>
  <path class="glass" d={arch(x - light - 1, bottom + 2, light - 1, light_height)}/>
  <path class="glass" d={arch(x + light + 1, bottom + 2, light - 1, light_height)}/>
  <circle class="glass" cx={x} cy={bottom + height - half_width + 1} r={light - 1}/>
}

pub view Belfry(x: Int, bottom: Int, height: Int) {
  <path class="dressed" d={arch(x, bottom, 16, height + 5)}/>
  <path class="glass" d={arch(x, bottom, 11, height)}/>
  for y in bottom + 5..bottom + height - 14 by 7 { <path class="tracery" d="M{x - 11} {y} h22"/> }
  <path class="tracery" d="M{x} {bottom} v{height}"/>
}

pub view Doorway(x: Int, half_width: Int, height: Int) {
  for order in 0..3 {
    <path class="dressed" d={arch(x, 0, half_width - order * 4, height - order * 5)}/>
  }
  <path class="oak" d={arch(x, 0, half_width - 12, height - 15)}/>
  <path class="line" d="M{x} 0 v{height - 15}"/>
}

// A row of blind arches, each of them 16 wide.
pub view Arcade(left: Int, count: Int, bottom: Int, height: Int) {
  for index in 0..count {
    <path class="niche" d={arch(left + 8 + index * 16, bottom, 6, height)}/>
  }
}

pub view Rose(x: Int, y: Int) {
  <g transform="translate({x} {y})">
    <circle class="dressed" r="47"/>
    <circle class="dressed" r="43"/>
    for petal in 0..12 {
      <g transform="rotate({petal * 30})">
        <path class="glass" d="M-2 13 L-7 31 Q-6 38 0 41 Q6 38 7 31 L2 13 Z"/>
      </g>
    }
    <circle class="glass" r="9"/>
  </g>
}

pub view Dial(x: Int, y: Int) {
  <circle class="dial" cx={x} cy={y} r="16"/>
  <path class="gilt" d="M{x - 8} {y + 5} L{x} {y} l9 8"/>
}
