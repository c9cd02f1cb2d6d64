// The south side of the cathedral, from the west end on the left. survey.csv places its defects on
// these same walls, so move nothing here without moving them.
import ./masonry {
  Arcade, Belfry, Buttress, Course, Dial, Doorway, Gable, GlazedWindow, Parapet, Pinnacle, Roof,
  Rose, Wall,
}
import ./units { bay_width }

// The page draws these once, however many cathedrals it shows.
pub view Textures() {
  <svg class="textures" aria-hidden="true">
    <pattern id="ashlar" width="20" height="12" patternUnits="userSpaceOnUse">
      <path class="joint" d="M0 1 h20 M0 7 h20 M5 1 v6 M15 7 v6"/>
    </pattern>
    <pattern id="rolls" width="7" height="10" patternUnits="userSpaceOnUse">
      <path class="joint" d="M3 0 v10"/>
    </pattern>
  </svg>
}

pub view Cathedral() {
  <g class="cathedral">
    <LadyChapel/>
    <AisledRange left={150} bays={8}/>
    <AisledRange left={750} bays={5}/>
    <Porch/>
    <WestTower/>
    <CrossingTower/>
    <Transept/>
  </g>
}

// The nave and the choir are built alike, with a low aisle in front of a tall clerestory.
view AisledRange(left: Int, bays: Int) {
  right = left + bays * bay_width

  <Roof left={left} right={right} bottom={225} top={298}/>
  <path class="cresting" d="M{left} 301 H{right}"/>
  <Wall left={left} right={right} bottom={140} top={220}/>
  <Parapet left={left} right={right} y={220}/>
  <Roof left={left} right={right} bottom={105} top={144}/>
  <Wall left={left} right={right} top={100}/>
  <Course left={left} right={right} y={28}/>
  <Parapet left={left} right={right} y={100}/>
  for x in left..right by bay_width {
    <GlazedWindow x={x + 25} bottom={154} height={58}/>
    <GlazedWindow x={x + 25} bottom={34} height={58}/>
    <Buttress x={x + bay_width} bottom={144} top={220} half_width={3}/>
    <Pinnacle x={x + bay_width} bottom={220} height={32} half_width={3}/>
    <Buttress x={x + bay_width} top={112}/>
    <Pinnacle x={x + bay_width} bottom={112} height={54} half_width={5}/>
  }
}

view Porch() {
  <Wall left={242} right={308} top={80}/>
  <Gable x={275} half_width={35} bottom={79} top={122}/>
  <Doorway x={275} half_width={25} height={72}/>
  for x in [242, 308] {
    <Buttress x={x} top={76} half_width={4}/>
    <Pinnacle x={x} bottom={76} height={32}/>
  }
}

view WestTower() {
  <Wall left={12} right={138} top={380}/>
  for y in [28, 130, 224, 280] { <Course left={12} right={138} y={y}/> }
  <Arcade left={27} count={6} bottom={36} height={42}/>
  <Arcade left={27} count={6} bottom={86} height={36}/>
  <GlazedWindow x={75} bottom={138} height={78} half_width={20}/>
  <Dial x={75} y={253}/>
  for x in [55, 95] { <Belfry x={x} bottom={290} height={74}/> }
  <Parapet left={12} right={138} y={380}/>
  <Pinnacle x={75} bottom={391} height={26} half_width={3}/>
  for x in [20, 130] {
    <Buttress x={x} top={380} half_width={8}/>
    <Pinnacle x={x} bottom={380} height={74} half_width={8}/>
  }
  for x in [7, 143] {
    <Buttress x={x} top={226}/> <Pinnacle x={x} bottom={226} height={26} half_width={5}/>
  }
}

view CrossingTower() {
  <path class="stone" d="M606 428 L650 616 L694 428 Z"/>
  <path fill="url(#ashlar)" d="M606 428 L650 616 L694 428 Z"/>
  <path class="shade" d="M668 428 L650 616 L694 428 Z"/>
  <path class="line" d="M632 428 L650 616 L668 428 M621 492 h58 M635 552 h30"/>
  <path class="gilt" d="M650 614 v24 M643 624 h14 M644 633 l6 -2 l8 5"/>
  <Arcade left={642} count={1} bottom={442} height={30}/>
  <Wall left={590} right={710} bottom={230} top={420}/>
  <Course left={590} right={710} y={334}/>
  for x in [627, 673] { <Belfry x={x} bottom={342} height={64}/> }
  <Parapet left={590} right={710} y={420}/>
  for x in [595, 705] {
    <Buttress x={x} bottom={230} top={420} half_width={7}/>
    <Pinnacle x={x} bottom={420} height={68} half_width={7}/>
  }
}

view Transept() {
  <Wall left={570} right={730} top={242}/>
  <Gable x={650} half_width={72} bottom={241} top={312}/>
  <path class="coping" d="M650 312 v20 M643 325 h14"/>
  for y in [28, 92, 134, 242] { <Course left={570} right={730} y={y}/> }
  <Arcade left={626} count={3} bottom={250} height={32}/>
  <Rose x={650} y={190}/>
  <Arcade left={586} count={8} bottom={98} height={30}/>
  <Doorway x={650} half_width={34} height={86}/>
  for x in [565, 735] {
    <Buttress x={x} top={250} half_width={14}/>
    <Pinnacle x={x} bottom={250} height={100} half_width={12}/>
    <Arcade left={x - 8} count={1} bottom={256} height={28}/>
  }
}

view LadyChapel() {
  <Roof left={1000} right={1194} bottom={135} top={198}/>
  <path class="cresting" d="M1000 201 H1194"/>
  <Wall left={1000} right={1196} top={130}/>
  <Course left={1000} right={1196} y={28}/>
  <Parapet left={1000} right={1196} y={130}/>
  for x in 1000..1200 by bay_width {
    <GlazedWindow x={x + 25} bottom={36} height={84} half_width={16}/>
    <Buttress x={min(x + bay_width, 1195)} top={140}/>
    <Pinnacle x={min(x + bay_width, 1195)} bottom={140} height={42}/>
  }
  <path class="coping" d="M1195 182 v34 M1189 209 h12"/>
}
