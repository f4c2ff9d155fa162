// A quick test that rules out amounts whose proportions no mixture has, such as five bytes for each
// character when no character takes more than four.
import ./amount { Amount }

type Vector = [Int; 4]

// Each wall is a vector whose dot product with every part, and so with every sum, is at least 0.
// The ribs are the parts along which walls meet, which are enough to span the cone.
pub type Cone { walls: List<Vector>, ribs: List<Vector>, has_small_walls: Bool = true }

const axes: List<Vector> = [[1, 0, 0, 0], [0, 1, 0, 0], [0, 0, 1, 0], [0, 0, 0, 1]]

// A wall's entries are products of three sizes, which could overflow with larger parts than this.
const largest_part = 1 << 20

pub fn Cone.around(parts: [Amount]) -> Cone { spanned_by(parts.map(part => vector(part))) }

// The cone around the parts of both.
pub fn Cone.joined(self, other: Cone) -> Cone { spanned_by(@ribs + other.ribs) }

// A quick test that joining the two would give at least this cone.
pub fn Cone.is_spanned_by(self, a: Cone, b: Cone) -> Bool {
  @ribs.all(rib => a.has_point(rib) or b.has_point(rib))
}

fn spanned_by(rays: [Vector]) -> Cone {
  if rays.any(ray => ray.any(entry => entry > largest_part)) {
    return Cone { walls: axes, ribs: rays }
  }

  var cone = Cone { walls: walls_around([]), ribs: [] }
  for ray in rays {
    if cone.has_point(ray) { continue }
    widened = cone.ribs + [ray]
    walls = walls_around(widened)
    cone = Cone { walls, ribs: ribs_among(widened, walls), has_small_walls: walls.all(is_small) }
  }

  cone
}

fn walls_around(rays: [Vector]) -> List<Vector> {
  // Three rays fix a wall. The axes stand in for rays if the parts span fewer than four dimensions.
  corners = rays + axes
  var walls = Set<Vector>()
  for i in 0..corners.size {
    for j in 0..i {
      for k in 0..j {
        normal = perpendicular(corners[i], corners[j], corners[k])
        for wall in [normal, divided(normal, -1)] {
          if rays.all(ray => dot(wall, ray) >= 0) { _ = walls.add(in_lowest_terms(wall)) }
        }
      }
    }
  }

  walls.keys()
}

// A ray isn't needed if another lies on every wall that it does.
fn ribs_among(rays: [Vector], walls: [Vector]) -> List<Vector> {
  var ribs = List<Vector>()
  for ray in rays {
    if ribs.any(rib => is_on_walls_of(rib, ray, walls)) { continue }
    ribs.retain(rib => not is_on_walls_of(ray, rib, walls))
    ribs.push(ray)
  }

  ribs
}

fn is_on_walls_of(ray: Vector, other: Vector, walls: [Vector]) -> Bool {
  walls.all(wall => dot(wall, other) != 0 or dot(wall, ray) == 0)
}

// This is true of every sum of the parts, and of some other amounts too.
pub fn Cone.has(self, amount: Amount) -> Bool { @has_point(vector(amount)) }

// A draw may spend most of its time here, and an i128 is slow in a test's build.
fn Cone.has_point(self, point: Vector) -> Bool {
  if not (@has_small_walls and is_small(point)) { return @walls.all(wall => dot(wall, point) >= 0) }

  for wall in @walls {
    if wall[0] * point[0] + wall[1] * point[1] + wall[2] * point[2] + wall[3] * point[3] < 0 {
      return false
    }
  }

  true
}

// The dot product of two small vectors fits in an Int.
fn is_small(entries: Vector) -> Bool {
  (entries[0].abs() | entries[1].abs() | entries[2].abs() | entries[3].abs()) < 1 << 30
}

// A cone whose walls have been moved away from zero, each to its floor.
pub type MovedCone { walls: [Vector], floors: List<i128> }

// The result has each of `starts` plus anything in this cone. There has to be at least one start.
pub fn Cone.moved_to(self, starts: [Amount]) -> MovedCone {
  floors = @walls.map(
    wall => starts.map(start => dot(wall, vector(start))).min() else panic("there is a start")
  )
  MovedCone { walls: @walls, floors }
}

pub fn MovedCone.has(self, amount: Amount) -> Bool {
  for at, wall in @walls {
    if dot(wall, vector(amount)) < @floors[at] { return false }
  }

  true
}

fn vector(amount: Amount) -> Vector {
  [amount.bytes, amount.code_units, amount.characters, amount.lead]
}

fn dot(a: Vector, b: Vector) -> i128 {
  i128(a[0]) * b[0] + i128(a[1]) * b[1] + i128(a[2]) * b[2] + i128(a[3]) * b[3]
}

// The cross product in four dimensions.
fn perpendicular(a: Vector, b: Vector, c: Vector) -> Vector {
  [
    minor(a, b, c, 1, 2, 3),
    -minor(a, b, c, 0, 2, 3),
    minor(a, b, c, 0, 1, 3),
    -minor(a, b, c, 0, 1, 2),
  ]
}

// The determinant of columns i, j and k of the rows a, b and c.
fn minor(a: Vector, b: Vector, c: Vector, i: Int, j: Int, k: Int) -> Int {
  a[i] * (b[j] * c[k] - b[k] * c[j])
    - a[j] * (b[i] * c[k] - b[k] * c[i])
    + a[k] * (b[i] * c[j] - b[j] * c[i])
}

fn in_lowest_terms(wall: Vector) -> Vector {
  divisor = wall[0].gcd(wall[1]).gcd(wall[2]).gcd(wall[3])
  if divisor == 0 { wall } else { divided(wall, divisor) }
}

fn divided(wall: Vector, divisor: Int) -> Vector {
  [wall[0] / divisor, wall[1] / divisor, wall[2] / divisor, wall[3] / divisor]
}
