// The scoop that every bucket is drawn as: its outline, its tilt, the water in it, and the room
// that it takes to swing. All of these follow from the outline, so change them together.
//
// The constants are for a scoop that's 100 wide and pours to the right. They're measured from its
// pivot, to the right and down.
import ./plan { Bounds, Bucket }

pub const drawn_width = 100.0
pub const outline = "M-50 -25L-46 15Q-45 25 -35 25H-8Q0 25 6 19L50 -25"

// This many degrees takes the lip from (50, -25) to (50, 25), where the layout has it pour from.
pub const full_tilt = 53.13

// On the way, the lip swings out nearly this far. The back's top corner ends up this high.
const lip_reach = 56
const back_rise = 55

// The back wall falls this far for each 1 across. The wall under the lip falls 1.
const back_wall_slope = 10

// A drop that meets neither wall is seen this far below the mouth, which is nearly to the floor.
const deepest_drop = 40

// Where the floor is, and then the water's surface.
pub const floor_level = 25.0
pub const empty_level = 26.0
pub const full_level = -19.0
pub const spilling_level = 2.0

pub fn level_of(water: Int, bucket: Bucket) -> F64 {
  empty_level + F64(water) / F64(bucket.capacity) * (full_level - empty_level)
}

// How far below its mouth a bucket is seen to stop a drop that falls at `x`, in micrometres.
pub fn depth_at(bucket: Bucket, x: Int) -> Int {
  from_lip = (bucket.lip().x - x).abs()
  to_wall = min(from_lip, back_wall_slope * (bucket.width - from_lip))
  min(to_wall, bucket.width * deepest_drop / 100)
}

// The box that a bucket stays within, all through its swing.
pub data Room { bucket: read Bucket }

pub Room is Bounds {
  fn left(self) -> Int {
    if @bucket.pours is :left { @bucket.x - @reach() } else { @bucket.left() }
  }

  fn right(self) -> Int {
    if @bucket.pours is :left { @bucket.right() } else { @bucket.x + @reach() }
  }

  fn floor(self) -> Int { @bucket.floor() }
  fn top(self) -> Int { @bucket.height + @bucket.width * back_rise / 100 }
}

pub fn room_to_swing(bucket: Bucket) -> Room { Room { bucket } }

fn Room.reach(self) -> Int { @bucket.width * lip_reach / 100 }
