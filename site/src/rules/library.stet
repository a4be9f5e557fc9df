// All the treks that are kept in this browser.
import json { Json }
import ./trek { Trek }

pub data Library { treks: List<Trek> = [] }
pub Library is Json

// The trek with this id, or else the first. With every trek deleted, there's a blank one.
pub fn Library.open(self, id: Str) -> Trek {
  claim result.route.has_one_place_per_point()

  var trek = @treks.first_where(it => it.id == id) else @treks.first() else Trek { id: "blank" }
  trek.route.unite_visits()
  trek
}

// Saves a trek in place of the one with its id, or else at the end.
pub fn Library.put(edit self, trek: Trek) {
  claim @treks.any(saved => identical(saved, trek))
  claim every i in 0..old @treks.size {
    (old @treks)[i].id == trek.id or identical(@treks[i], (old @treks)[i])
  }

  match @treks.find_where(saved => saved.id == trek.id) {
    some(at) => @treks[at] = trek
    none => @treks.push(trek)
  }
}

pub fn Library.remove(edit self, id: Str) {
  claim identical(@treks, (old @treks).filter(trek => trek.id != id))

  @treks.retain(trek => trek.id != id)
}
