// A fleet's limits. None has a default, since they depend on the fleet and on the law where it
// runs. A measurement that's exactly at a limit is within it.

pub module

import json { Json }
import ./tires { Depth, Measure }

// What an axle does. A trailing axle neither steers the bus nor drives it.
pub type Role = steer | drive | trailing

// What a single tire has to meet on an axle of one role.
pub data TireLimits is Json {
  min_tread_mm: Depth,
  watch_tread_mm: Depth,
  max_punctures: Size,
  max_sections: Size,
  allows_retreads: Bool,
} where min_tread_mm <= watch_tread_mm, "watch_tread_mm is below min_tread_mm"

// A difference above `watch` puts a bus on watch, and one above `max` takes it off the road.
pub data Tolerance is Json { watch: Depth, max: Depth } where watch <= max, "watch is above max"

// How far neighboring tires may differ.
pub data Matching is Json { diameter_mm: Tolerance, tread_mm: Tolerance }

pub data Limits is Json {
  steer: TireLimits,
  drive: TireLimits,
  trailing: TireLimits,
  uneven_wear_mm: Depth,  // between a tire's deepest groove and its shallowest
  pair: Matching,         // between the two tires at one end of a dual axle
  axle: Matching,         // between any two tires on one axle
}

pub fn Limits.for_role(self, role: Role) -> TireLimits {
  match role {
    :steer => @steer
    :drive => @drive
    :trailing => @trailing
  }
}

pub type Neighbors = pair | axle

pub fn Limits.tolerance(self, among: Neighbors, measure: Measure) -> Tolerance {
  matching = match among {
    :pair => @pair
    :axle => @axle
  }

  match measure {
    :diameter => matching.diameter_mm
    :tread => matching.tread_mm
  }
}

// Reads limits from JSON.
pub fn read(source: [u8]) -> Limits fails json.Error { json.decode_strict<Limits>(source) }
