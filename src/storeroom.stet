// The tires that jobs can still choose from.
import ./access { TireId }
import ./outlook { Outlook }
import ./partners
import ./wear { Limits, Millimeters }
import ./wheels { Wheel }

// A tire with less than this above the wear limit isn't worth fitting.
const least_tread_left: Millimeters = 2.0

fn is_usable(tire: Outlook, limits: Limits) -> Bool {
  tread = tire.tread else return false
  tire.place is none
    and not tire.has_future_move
    and not tread.is_worn_out()
    and tread.estimated >= limits.wear_limit_mm + least_tread_left
}

// It can be moved now, and has at least 2 mm to wear.
pub spec fn is_fit_to_use(tire: Outlook, limits: Limits) -> Bool {
  tire.place is none
    and not tire.has_future_move
    and tire.tread is some(tread)
    and tread.miles_left != some(0)
    and tread.estimated.units - limits.wear_limit_mm.units >= 20
}

// By size, and then deepest first.
fn shelf(tire: Outlook) -> (Str, Int) { (tire.tire.size, -partners.estimated_tenths(tire)) }

// They're in order of shelf and then of id, so that no job has to look through them all. Being
// Frozen makes them cheap to move up when one is removed.
pub type Storeroom { pub readonly tires: List<Frozen<Outlook>>, pub readonly limits: Limits }
  claim every tire in @tires { is_fit_to_use(tire.value, @limits) }

pub spec fn Storeroom.count(self, id: TireId) -> Int { @tires.count(each => each.tire.id == id) }

pub fn Storeroom.new(outlooks: [Outlook], limits: Limits) -> Storeroom {
  claim result.limits == limits
  claim every id: TireId {
    result.count(id) == outlooks.count(each => each.tire.id == id and is_fit_to_use(each, limits))
  }

  var usable = outlooks.filter(tire => is_usable(tire, limits))
  usable.sort_by(tire => (shelf(tire), tire.tire.id.value))
  Storeroom { tires: usable.map(tire => Frozen.of(tire)), limits }
}

// Where the tires that are just like this one begin, or would.
fn Storeroom.start_of_shelf(self, tire: Outlook) -> Size {
  @tires.partition_point(each => shelf(each.value) < shelf(tire))
}

// Returns the first index, from this one on, of a tire that the wheel can take.
fn Storeroom.next_for(self, wheel: Wheel, from: Size) -> Size? {
  from + try @tires[from..].find_where(each => wheel.can_take(each.value))
}

// Returns the index of the closest in depth within the tolerance, or the deeper of two.
pub fn Storeroom.find_match(self, wheel: Wheel, tire: Outlook) -> Size? {
  claim if result is some(at) {
    at < @tires.size
      and wheel.can_take(@tires[at].value)
      and partners.is_fair_match(tire, @tires[at].value, @limits)
  }

  no_deeper = @start_of_shelf(tire)
  var nearest = List<Size>()
  if @tires[..no_deeper].last_where(each => wheel.can_take(each.value)) is some(deeper)
      and @next_for(wheel, @start_of_shelf(deeper.value)) is some(at) {
    nearest.push(at)
  }

  if @next_for(wheel, no_deeper) is some(at) { nearest.push(at) }
  nearest.retain(at => partners.suits(tire, @tires[at].value, @limits))
  nearest.min_by(at => partners.tenths_apart(tire, @tires[at].value))
}

pub fn Storeroom.find_deepest(self, wheel: Wheel) -> Size? {
  size = wheel.tire_size()
  at = try @next_for(wheel, @tires.partition_point(each => each.tire.size < size))
  if @tires[at].tire.size == size { at } else { none }
}

// Returns the indexes of the deepest that has a match, and of that match. It's the next that the
// wheel can take, since any before it would have a match too.
pub fn Storeroom.find_deepest_pair(self, wheel: Wheel) -> (Size, Size)? {
  claim if result is some((outer, inner)) {
    outer < inner < @tires.size
      and wheel.can_take(@tires[outer].value)
      and wheel.can_take(@tires[inner].value)
      and @tires[outer].tire.size == wheel.tire_size()
      and partners.is_fair_match(@tires[outer].value, @tires[inner].value, @limits)
  }

  var outer = try @find_deepest(wheel)
  while @tires[outer].tire.size == wheel.tire_size() {
    inner = try @next_for(wheel, outer + 1)
    if partners.suits(@tires[outer].value, @tires[inner].value, @limits) { return (outer, inner) }
    outer = inner
  }

  none
}

pub fn Storeroom.remove(edit self, at: Size) -> Outlook { @tires.remove(at).value }
