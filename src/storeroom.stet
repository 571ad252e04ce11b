// The tires that jobs can still choose from.
import ./access { TireId }
import ./outlook { Outlook }
import ./partners
import ./wear { Limits }
import ./wheels { Requirement }

fn is_usable(tire: Outlook) -> Bool {
  tread = tire.tread else return false
  tire.place is none and not tire.has_future_move and not tread.is_worn_out()
}

// It can be moved now, and has been measured and isn't worn out.
pub spec fn is_fit_to_use(tire: Outlook) -> Bool {
  tire.place is none
    and not tire.has_future_move
    and tire.tread is some(tread)
    and tread.miles_left != some(0)
}

// By size, and then deepest first.
fn shelf(tire: Outlook) -> (Str, Int) { (tire.tire.size, -partners.estimated_tenths(tire)) }

// They're in order of shelf and then of id, so that no job has to look through them all. Being
// Frozen makes them cheap to move up when one is removed.
pub type Storeroom { pub readonly tires: List<Frozen<Outlook>>, pub readonly limits: Limits }
  claim every tire in @tires { is_fit_to_use(tire.value) }

pub spec fn Storeroom.count(self, id: TireId) -> Int { @tires.count(each => each.tire.id == id) }

pub fn Storeroom.new(outlooks: [Outlook], limits: Limits) -> Storeroom {
  claim result.limits == limits
  claim every id: TireId {
    result.count(id) == outlooks.count(each => each.tire.id == id and is_fit_to_use(each))
  }

  var usable = outlooks.filter(tire => is_usable(tire))
  usable.sort_by(tire => (shelf(tire), tire.tire.id.value))
  Storeroom { tires: usable.map(tire => Frozen.of(tire)), limits }
}

// Where the tires that are just like this one begin, or would.
fn Storeroom.start_of_shelf(self, tire: Outlook) -> Size {
  @tires.partition_point(each => shelf(each.value) < shelf(tire))
}

// Where the tires that are of the right size, and deep enough, begin and end.
fn Storeroom.shelves_for(self, wanted: Requirement) -> (Size, Size) {
  (
    @tires.partition_point(each => each.tire.size < wanted.size),
    @tires.partition_point(
      each => shelf(each.value) <= (wanted.size[..], -wanted.least_depth.units)
    ),
  )
}

// Returns the first index, from this one on, of a tire that will do.
fn Storeroom.next_for(self, wanted: Requirement, from: Size) -> Size? {
  (first, end) = @shelves_for(wanted)
  for at in max(first, from)..end {
    if wanted.is_met_by(@tires[at].value) { return at }
  }

  none
}

// Returns the last index, before this one, of a tire that will do.
fn Storeroom.previous_for(self, wanted: Requirement, before: Size) -> Size? {
  (first, end) = @shelves_for(wanted)
  for at in reverse first..min(before, end) {
    if wanted.is_met_by(@tires[at].value) { return at }
  }

  none
}

// Returns the index of the closest in depth within the tolerance, or the deeper of two.
pub fn Storeroom.find_match(self, wanted: Requirement, tire: Outlook) -> Size? {
  claim if result is some(at) {
    at < @tires.size
      and wanted.is_met_by(@tires[at].value)
      and partners.is_fair_match(tire, @tires[at].value, @limits)
  }

  no_deeper = @start_of_shelf(tire)
  var nearest = List<Size>()
  if @previous_for(wanted, no_deeper) is some(deeper)
      and @next_for(wanted, @start_of_shelf(@tires[deeper].value)) is some(at) {
    nearest.push(at)
  }

  if @next_for(wanted, no_deeper) is some(at) { nearest.push(at) }
  nearest.retain(at => partners.suits(tire, @tires[at].value, @limits))
  nearest.min_by(at => partners.tenths_apart(tire, @tires[at].value))
}

pub fn Storeroom.find_deepest(self, wanted: Requirement) -> Size? { @next_for(wanted, 0) }

// Returns the indexes of the deepest that has a match, and of that match. It's the next that will
// do, since any before it would have a match too.
pub fn Storeroom.find_deepest_pair(self, wanted: Requirement) -> (Size, Size)? {
  claim if result is some((outer, inner)) {
    outer < inner < @tires.size
      and wanted.is_met_by(@tires[outer].value)
      and wanted.is_met_by(@tires[inner].value)
      and partners.is_fair_match(@tires[outer].value, @tires[inner].value, @limits)
  }

  var outer = try @find_deepest(wanted)
  loop {
    inner = try @next_for(wanted, outer + 1)
    if partners.suits(@tires[outer].value, @tires[inner].value, @limits) { return (outer, inner) }
    outer = inner
  }
}

pub fn Storeroom.remove(edit self, at: Size) -> Outlook { @tires.remove(at).value }
