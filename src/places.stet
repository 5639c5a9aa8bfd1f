// Groups defects into places that a technician can take in at one look.
//
// The largest defect that has no place yet starts one, and takes in all such defects within the
// radius. Linking each defect to its neighbors would chain a badly damaged bone into one place.
import math
import extra/space { Bounds }
import extra/space/bvh
import ./defects { Defect }
import ./indexes
import ./mesh { Point }

// `members` are indexes of defects, with the largest first. The place is at that one, and its area
// is their total.
pub data Place { at: Point, area: F64, members: List<Int> }

// Returns the places with the most area first, and in a tie those with the most defects.
pub fn group(defects: [Defect], radius: F64) -> List<Place> {
  // No defect is lost, and none is counted twice.
  claim every index in 0..defects.size { times_listed(result, index) == 1 }

  // A place reaches no farther than the radius, and larger places come first.
  claim every place in result { is_gathered(place, defects, radius) }
  claim every later in 0..result.size {
    every earlier in 0..later { not outranks(result[later], result[earlier]) }
  }

  // A grid would be slow when the radius is 0 or tiny.
  tree = bvh.new(defects.map(defect => Bounds.from_points([defect.at])))

  var places = List<Place>(), is_placed = List.filled(defects.size, false)
  order = largest_first(defects, indexes.of(defects))
  for done, leader in order {
    invariant every index in 0..defects.size {
      times_listed(places, index) == Int(is_placed[index])
    }

    invariant every index in 0..defects.size { is_placed[index] or order[done..].has(index) }

    if is_placed[leader] { continue }
    near = within(defects, tree, defects[leader].at, radius)
    prove every index in 0..defects.size {
      is_placed[index] or not (defects[index].area > defects[leader].area)
    }

    members = take_unplaced([leader] + largest_first(defects, near), edit is_placed)
    prove every index in members { index == leader or near.has(index) }
    prove is_gathered(Place { at: defects[leader].at, area: 0.0, members }, defects, radius)
    area = math.sum_of(members, index => defects[index].area)
    places.push(Place { at: defects[leader].at, area, members })
  }

  places.sort_by(place => (-place.area, -place.members.size))
  places
}

pub spec fn is_near(a: Point, b: Point, radius: F64) -> Bool { (a - b).length() <= radius }

// The place is at its first defect, the rest are within the radius of that, and none is larger.
pub spec fn is_gathered(place: Place, defects: [Defect], radius: F64) -> Bool {
  place.members.size > 0
    and (every index in place.members { 0 <= index < defects.size })
    and identical(place.at, defects[place.members[0]].at)
    and (every index in place.members {
      index == place.members[0] or is_near(defects[index].at, place.at, radius)
    })
    and (every index in place.members {
      not (defects[index].area > defects[place.members[0]].area)
    })
}

spec fn outranks(one: Place, other: Place) -> Bool {
  one.area > other.area or (one.area == other.area and one.members.size > other.members.size)
}

pub spec fn times_listed(places: [Place], index: Int) -> Int {
  places.sum(place => place.members.count(member => member == index))
}

fn within(defects: [Defect], tree: bvh.Tree, center: Point, radius: F64) -> List<Int> {
  claim every index in result {
    0 <= index < defects.size and is_near(defects[index].at, center, radius)
  }

  var near = List<Int>()
  tree.query_box(Bounds.from_points([center]).expand(radius), edit near)
  near.retain(index => (defects[index].at - center).length() <= radius)
  near
}

fn largest_first(defects: [Defect], indexes: [Int]) -> List<Int> {
  proved require every index in indexes { 0 <= index < defects.size }
  claim is_permutation(result, indexes)
  claim every index in indexes { result.has(index) }
  claim every index in result { indexes.has(index) }
  claim every later in 0..result.size {
    every earlier in 0..later {
      not (defects[result[later]].area > defects[result[earlier]].area)
    }
  }

  indexes.sorted_by(index => (-defects[index].area, index))
}

fn take_unplaced(candidates: [Int], edit is_placed: [Bool]) -> List<Int> {
  claim every index in 0..is_placed.size {
    is_placed[index] == ((old is_placed)[index] or candidates.has(index))
      and result.count(member => member == index)
        == Int(is_placed[index]) - Int((old is_placed)[index])
  }

  claim every index in result {
    candidates.has(index) and (old is_placed).get(index) == false
  }

  claim if candidates.first() is some(index) and (old is_placed).get(index) == false {
    result.first() == index
  }

  var taken = List<Int>()
  for index in candidates {
    if not is_placed[index] {
      is_placed[index] = true
      taken.push(index)
    }
  }

  taken
}
