// The tires that jobs can still choose from.
import ./access { TireId }
import ./outlook { Outlook }
import ./partners
import ./wear { Limits, Millimeters }

// A tire with less than this above the wear limit isn't worth fitting.
const least_tread_left: Millimeters = 2.0

fn is_usable(tire: Outlook, limits: Limits) -> Bool {
  tread = tire.tread else return false
  tire.place is none
    and not tire.has_future_move
    and not tread.is_worn_out()
    and tread.estimated >= limits.wear_limit_mm + least_tread_left
}

// It can be moved now, and has at least 2 mm to wear.
pub spec fn is_fit_to_use(tire: Outlook, limits: Limits) -> Bool {
  tire.place is none
    and not tire.has_future_move
    and tire.tread is some(tread)
    and tread.miles_left != some(0)
    and tread.estimated.units - limits.wear_limit_mm.units >= 20
}

// By size, and then deepest first.
fn shelf(tire: Outlook) -> (Str, Int) { (tire.tire.size, -partners.estimated_tenths(tire)) }

// They're in order of shelf and then of id, so that no job has to look through them all. Being
// Frozen makes them cheap to move up when one is removed.
pub type Storeroom { pub readonly tires: List<Frozen<Outlook>>, pub readonly limits: Limits }
  claim every tire in @tires { is_fit_to_use(tire.value, @limits) }

pub spec fn Storeroom.count(self, id: TireId) -> Int { @tires.count(each => each.tire.id == id) }

pub fn Storeroom.new(outlooks: [Outlook], limits: Limits) -> Storeroom {
  claim result.limits == limits
  claim every id: TireId {
    result.count(id) == outlooks.count(each => each.tire.id == id and is_fit_to_use(each, limits))
  }

  var usable = outlooks.filter(tire => is_usable(tire, limits))
  usable.sort_by(tire => (shelf(tire), tire.tire.id.value))
  Storeroom { tires: usable.map(tire => Frozen.of(tire)), limits }
}

// Where the tires that are just like this one begin, or would.
fn Storeroom.start_of_shelf(self, tire: Outlook) -> Size {
  @tires.partition_point(each => shelf(each.value) < shelf(tire))
}

// Returns the index of the closest in depth within the tolerance, or the deeper of two.
pub fn Storeroom.find_match(self, tire: Outlook) -> Size? {
  claim if result is some(at) {
    at < @tires.size and partners.is_fair_match(tire, @tires[at].value, @limits)
  }

  no_deeper = @start_of_shelf(tire)
  var nearest = List<Size>()
  if no_deeper > 0 { nearest.push(@start_of_shelf(@tires[no_deeper - 1].value)) }
  if no_deeper < @tires.size { nearest.push(no_deeper) }
  nearest.retain(at => partners.suits(tire, @tires[at].value, @limits))
  nearest.min_by(at => partners.tenths_apart(tire, @tires[at].value))
}

pub fn Storeroom.find_deepest(self, size: Str) -> Size? {
  at = @tires.partition_point(each => each.tire.size < size)
  if at < @tires.size and @tires[at].tire.size == size { at } else { none }
}

// Returns the index of the deepest that has a match. That match is the next one, since any before
// it would have a match too.
pub fn Storeroom.find_deepest_pair(self, size: Str) -> Size? {
  claim if result is some(at) {
    at + 1 < @tires.size
      and @tires[at].tire.size == size
      and partners.is_fair_match(@tires[at].value, @tires[at + 1].value, @limits)
  }

  for at in (try @find_deepest(size))..@tires.size - 1 {
    if @tires[at].tire.size != size { break }
    if partners.suits(@tires[at].value, @tires[at + 1].value, @limits) { return at }
  }

  none
}

pub fn Storeroom.remove(edit self, at: Size) -> Outlook { @tires.remove(at).value }
