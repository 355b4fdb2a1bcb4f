// The ground from above, with the goals at the top. One unit of the drawing is one decimetre, so a
// spot is drawn at its own coordinates.
import ../rules/ground {
  behind_post, centre_out, deepest, goal_post, half_length, half_width, room_to_fence, whole,
  widest,
}

const behind_the_line = 60

const car_colours: List<Literal> = [
  "#f4f1e8", "#b7412f", "#4f7fa3", "#e2b44a", "#39434a", "#f4f1e8",
]

// How many degrees round the fence each car is parked.
const parking = [-47, -44, -38, -35, -32, -25, -22, 21, 24, 31, 34, 37, 43, 46]

// Each gum tree's place and radius.
const trees = [
  (-490, -25, 46), (-425, -45, 34), (-505, 45, 30), (485, -30, 50), (415, -52, 30), (512, 50, 26),
]

// Where on the ground a pointer is, as how far across and how far out.
pub fn ground_point(event: PointerEvent) -> (Int, Int) {
  scale = F64(2 * widest) / event.width
  (whole(event.x * scale) - widest, whole(event.y * scale) - behind_the_line)
}

pub view Oval(children: view(), ...svg) {
  <svg viewBox="{-widest} {-behind_the_line} {2 * widest} {deepest + behind_the_line}" ...>
    <Surrounds/>
    <Markings/>
    children()
  </svg>
}

view Surrounds() {
  <pattern id="mown" width="10" height="100" patternUnits="userSpaceOnUse">
    <rect class="grass" width="10" height="100"/>
    <rect class="stripe" width="10" height="50"/>
  </pattern>
  <rect class="paddock" x={-widest} y={-behind_the_line} width="100%" height="100%"/>
  for (x, y, radius) in trees key x { <circle class="tree" cx={x} cy={y} r={radius}/> }
  for i, degrees in parking key i {
    <Car degrees={degrees} colour={car_colours[i % car_colours.size]}/>
  }
  <ellipse
    class="fence"
    cy={centre_out}
    rx={half_width + room_to_fence}
    ry={half_length + room_to_fence}
  />
}

// At a country ground, people watch from their cars, nose to the fence.
view Car(degrees: Int, colour: Literal) {
  live angle = F64(degrees).to_radians()
  live x = F64(half_width + 70) * @angle.sin()
  live y = F64(centre_out) - F64(half_length + 70) * @angle.cos()

  <g transform="translate({@x} {@y}) rotate({degrees * 8 / 7})">
    <rect x="-10" y="-22" width="20" height="44" rx="6" fill={colour}/>
    <path class="windows" d="M -8 3 h 16 v 8 h -16 Z M -7 -15 h 14 v 5 h -14 Z"/>
  </g>
}

view Markings() {
  live curve = "A {half_width} {half_length} 0 0 1"

  <path
    class="boundary"
    fill="url(#mown)"
    d="M {-half_width} {centre_out} {@curve} {-behind_post} 0 H {behind_post} {@curve} {half_width} {centre_out}"
  />
  <path
    class="line"
    d="M {-goal_post} 0 v 90 H {goal_post} v -90 M -250 {deepest} V 541 H 250 V {deepest}"
  />
  <path class="line" d="M -451 216 A 500 500 0 0 0 451 216"/>
  <text class="fifty" transform="translate(-398 352) rotate(48)">"50"</text>
  <text class="fifty" transform="translate(398 352) rotate(-48)">"50"</text>
  <FourPosts/>
}

view FourPosts() {
  <path
    class="post"
    d="M {-goal_post} 0 v -48 M {goal_post} 0 v -48 M {-behind_post} 0 v -30 M {behind_post} 0 v -30"
  />
}

// The middle of the same ground, with few enough details to be drawn small.
pub view Thumbnail(children: view()) {
  <svg class="thumbnail" viewBox="-400 -70 800 600" aria-hidden="true">
    <path class="line" d="M -400 300 A 500 500 0 0 0 400 300 M {-behind_post} 0 H {behind_post}"/>
    children()
    <FourPosts/>
  </svg>
}
