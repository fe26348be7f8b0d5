// A fleet's limits. None has a default, since they depend on the fleet and on the law where it
// runs. A measurement that's exactly at a limit is within it.
import json { Json }
import ./tires { Depth }

// What an axle does. A trailing axle neither steers the bus nor drives it.
pub type Role = steer | drive | trailing

// What a single tire has to meet on an axle of one role.
pub data TireLimits is Json {
  min_tread_mm: Depth,
  watch_tread_mm: Depth,
  max_punctures: Size,
  max_sections: Size,
  allows_retreads: Bool,
} where min_tread_mm <= watch_tread_mm, "watch_tread_mm is below min_tread_mm"

pub data Limits is Json {
  steer: TireLimits,
  drive: TireLimits,
  trailing: TireLimits,
  uneven_wear_mm: Depth,  // between a tire's deepest groove and its shallowest
}

pub fn Limits.for_role(self, role: Role) -> TireLimits {
  match role {
    :steer => @steer
    :drive => @drive
    :trailing => @trailing
  }
}
