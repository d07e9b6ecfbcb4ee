// Some listed objects, arranged so that each alert only has to look at a few of them.
//
// This is one of three ways to find neighbors, and the only one whose miss could make a known
// object new. So it's a plain sorted list, which is proved to miss nothing. The other two find
// alerts, and are only tested: atlas.stet for linking, and `band_around` in ranking.stet for
// sightings.
import ./matching { KnownObject }
import ./sky { Circle }

// The objects are in order from south to north.
pub type Chart { pub readonly objects: List<KnownObject> }
  claim every j, object in @objects {
    every i in 0..j { not is_before(height(object), height(@objects[i])) }
  }

fn height(object: KnownObject) -> F64 { object.plane.center().height() }

// The order of a sort, which puts NaN last.
spec fn is_before(a: F64, b: F64) -> Bool { a < b or (b.is_nan() and not a.is_nan()) }

pub fn Chart.new(take objects: List<KnownObject>) -> Chart {
  claim is_permutation(result.objects, old objects)

  objects.sort_by(object => height(object))
  Chart { objects }
}

// Returns the objects that are listed in the circle.
pub fn Chart.inside(self, circle: Circle) -> List<KnownObject> {
  claim every object in @objects {
    if circle.has(object.plane.center()) {
      any kept in result { identical(kept, object) }
    }
  }

  claim every kept in result {
    any object in @objects { identical(kept, object) }
  }

  (low, high) = circle.heights()
  rest = @objects[@objects.partition_point(object => height(object) < low)..]
  band = rest[..rest.partition_point(object => height(object) <= high)]
  band.filter(object => circle.has(object.plane.center()))
}
