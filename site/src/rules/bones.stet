// The flesh and bones of a posed hand, in millimeters. The hands, their shadow and the outline that
// is judged are all made from these, so they can't disagree.
import ./hand { Bend, Finger, Hand, Pair }
import ./point { Point, heading, point }

// A bone and its flesh: two discs, and everything between them.
pub data Bone { from: Point, to: Point, from_radius: F64, to_radius: F64 }

// Each finger's measurements, with the wrist at the origin and the hand pointing along x.
table build(finger: Finger) -> Build {
  :thumb  => Build { root: point(16.0, -10.0), lengths: [42.0, 30.0, 20.0], radius: 18.0 }
  :index  => Build { root: point(78.0, -25.0), lengths: [42.0, 25.0, 16.0], radius: 13.0 }
  :middle => Build { root: point(83.0, -8.0), lengths: [46.0, 28.0, 18.0], radius: 13.0 }
  :ring   => Build { root: point(80.0, 9.0), lengths: [44.0, 27.0, 17.0], radius: 13.0 }
  :little => Build { root: point(72.0, 25.0), lengths: [37.0, 22.0, 15.0], radius: 12.0 }
}

data Build { root: Point, lengths: [F64; 3], radius: F64 }

const wrist_radius = 30.0
const fingertip_radius = 9.5

// Moves a point from the hand's own frame to the frame that the two hands share.
pub fn place(hand: Hand, local: Point) -> Point {
  across = if hand.is_flipped { -local.y } else { local.y }
  point(local.x + F64(hand.reach), across + F64(hand.shift)).turned(F64(hand.turn))
}

// The direction of each of a finger's three bones. The last joint bends two thirds as far as the
// one before it. Fingers close toward the thumb, and the thumb closes toward them.
fn directions(finger: Finger, bend: Bend) -> [F64; 3] {
  first = -F64(bend.knuckle)
  curl = if finger == :thumb { F64(bend.curl) } else { -F64(bend.curl) }
  [first, first + curl, first + curl * 5.0 / 3.0]
}

// A finger's three joints and then its tip, if it were bent like this.
pub fn joints(hand: Hand, finger: Finger, bend: Bend) -> List<Point> {
  var at = build(finger).root
  var found: List<Point> = [place(hand, at)]
  for i, direction in directions(finger, bend) {
    at += heading(direction) * build(finger).lengths[i]
    found.push(place(hand, at))
  }

  found
}

pub fn fingertip(hand: Hand, finger: Finger) -> Point { joints(hand, finger, hand.bend(finger))[3] }

pub fn finger_bones(hand: Hand, finger: Finger) -> List<Bone> {
  at = joints(hand, finger, hand.bend(finger))
  radii = List.filled_by(4, i => taper(build(finger).radius, i))
  List.filled_by(3, i => Bone {
    from: at[i],
    to: at[i + 1],
    from_radius: radii[i],
    to_radius: radii[i + 1],
  })
}

fn taper(root_radius: F64, joint: Int) -> F64 {
  root_radius + (fingertip_radius - root_radius) * F64(joint) / 3.0
}

// The palm fans out from the wrist to the four knuckles, and has a web that follows the thumb.
pub fn palm_bones(hand: Hand) -> List<Bone> {
  wrist = place(hand, Point {})
  var palm = List<Bone>()
  for finger in Finger.all[1..] {
    knuckle = place(hand, build(finger).root)
    palm.push(Bone { from: wrist, to: knuckle, from_radius: wrist_radius, to_radius: 15.0 })
  }

  thumb_joint = joints(hand, :thumb, hand.thumb)[1]
  middle = place(hand, point(46.0, -8.0))
  palm.push(Bone { from: middle, to: thumb_joint, from_radius: 24.0, to_radius: 15.0 })
  palm
}

pub fn of_hand(hand: Hand) -> List<Bone> {
  palm_bones(hand) + Finger.all.flat_map(finger => finger_bones(hand, finger))
}

pub fn of_pair(pair: Pair) -> List<Bone> { of_hand(pair.left) + of_hand(pair.right) }

// Whether the bone would stop a ray of light at this spot.
pub fn Bone.covers(self, spot: Point) -> Bool {
  (axis, offset) = (@to - @from, spot - @from)
  length = axis.length()
  along = (offset.x * axis.x + offset.y * axis.y) / length
  across = (offset.x * axis.y - offset.y * axis.x).abs() / length

  // The disc that comes nearest to the spot lies a little toward the thicker end.
  slope = (@to_radius - @from_radius) / length
  share = ((along + across * slope / (1.0 - slope * slope).sqrt()) / length).clamp(0.0, 1.0)
  offset.distance(axis * share) <= @from_radius + (@to_radius - @from_radius) * share
}

pub data Bounds { left: F64, top: F64, right: F64, bottom: F64 }

pub fn Bounds.width(self) -> F64 { @right - @left }
pub fn Bounds.height(self) -> F64 { @bottom - @top }
pub fn Bounds.center(self) -> Point { point(@left + @right, @top + @bottom) / 2.0 }

// The smallest box around some bones.
pub fn bounds(bones: [Bone]) -> Bounds {
  far = F64.max_value()
  var box = Bounds { left: far, top: far, right: -far, bottom: -far }
  for bone in bones {
    for (at, radius) in [(bone.from, bone.from_radius), (bone.to, bone.to_radius)] {
      box.left = min(box.left, at.x - radius)
      box.top = min(box.top, at.y - radius)
      box.right = max(box.right, at.x + radius)
      box.bottom = max(box.bottom, at.y + radius)
    }
  }

  box
}

// The bones' shape as an SVG path, which a canvas can fill too.
pub fn path(bones: [Bone]) -> Text { bones.map(bone_path).join("") }

fn bone_path(bone: Bone) -> Text {
  axis = bone.to - bone.from
  spread = ((bone.from_radius - bone.to_radius) / axis.length()).acos().to_degrees()
  (back, ahead) = (axis.degrees() + 180.0, axis.degrees())
  edge(bone.from, bone.from_radius, ahead + spread, "M")
    + arc(bone.from, bone.from_radius, back)
    + arc(bone.from, bone.from_radius, ahead - spread)
    + edge(bone.to, bone.to_radius, ahead - spread, "L")
    + arc(bone.to, bone.to_radius, ahead)
    + arc(bone.to, bone.to_radius, ahead + spread)
    + "Z"
}

fn arc(center: Point, radius: F64, end: F64) -> Text {
  edge(center, radius, end, "A{radius.to_fixed(1)} {radius.to_fixed(1)} 0 0 1 ")
}

fn edge(center: Point, radius: F64, degrees: F64, command: Str) -> Text {
  at = center + heading(degrees) * radius
  "{command}{at.x.to_fixed(1)} {at.y.to_fixed(1)}"
}
