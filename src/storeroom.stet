// The usable tires that jobs can still choose from, and quick ways to search them.
// requirements.stet says which will do.
import ./access { TireId }
import ./outlook { Outlook }
import ./partners
import ./requirements { Requirement }

// By size, and then deepest first.
fn shelf(tire: Outlook) -> (Str, Int) { (tire.tire.size, -tire.tenths()) }

// They're in order of shelf and then of id, so that no job has to look through them all. Being
// Frozen makes them cheap to move up when one is removed.
pub type Storeroom { pub readonly tires: List<Frozen<Outlook>> }
  claim every tire in @tires { requirements.is_fit_to_use(tire.value) }

pub spec fn Storeroom.count(self, id: TireId) -> Int { @tires.count(each => each.tire.id == id) }

pub fn Storeroom.new(outlooks: [Outlook]) -> Storeroom {
  claim every id: TireId {
    result.count(id)
      == outlooks.count(each => each.tire.id == id and requirements.is_fit_to_use(each))
  }

  var usable = outlooks.filter(tire => requirements.is_usable(tire))
  usable.sort_by(tire => (shelf(tire), tire.tire.id.value))
  Storeroom { tires: usable.map(tire => Frozen.of(tire)) }
}

// Where the tires that are just like this one begin, or would.
fn Storeroom.start_of_shelf(self, tire: Outlook) -> Size {
  @tires.partition_point(each => shelf(each.value) < shelf(tire))
}

// Where the tires that are of the right size, and deep enough, begin and end.
fn Storeroom.shelves_for(self, wanted: Requirement) -> (Size, Size) {
  (
    @tires.partition_point(each => each.tire.size < wanted.size),
    @tires.partition_point(
      each => shelf(each.value) <= (wanted.size[..], -wanted.least_depth.units)
    ),
  )
}

// Returns the first index, from this one on, of a tire that will do.
fn Storeroom.next_for(self, wanted: Requirement, from: Size) -> Size? {
  (first, end) = @shelves_for(wanted)
  for at in max(first, from)..end {
    if wanted.is_met_by(@tires[at].value) { return at }
  }

  none
}

// Returns the last index, before this one, of a tire that will do.
fn Storeroom.previous_for(self, wanted: Requirement, before: Size) -> Size? {
  (first, end) = @shelves_for(wanted)
  for at in reverse first..min(before, end) {
    if wanted.is_met_by(@tires[at].value) { return at }
  }

  none
}

// What a search has found for one wheel. It's only good until something is taken out.
pub type Pick = one(Size) | pair(outer: Size, inner: Size)

// The closest in depth within the tolerance, or the deeper of two.
pub fn Storeroom.find_match(self, wanted: Requirement, tire: Outlook) -> Pick? {
  claim if result is some(pick) {
    pick is :one(at)
      and at < @tires.size
      and wanted.is_met_by(@tires[at].value)
      and partners.is_fair_match(tire, @tires[at].value, wanted.limits)
  }

  no_deeper = @start_of_shelf(tire)
  var nearest = List<Size>()
  if @previous_for(wanted, no_deeper) is some(deeper)
      and @next_for(wanted, @start_of_shelf(@tires[deeper].value)) is some(at) {
    nearest.push(at)
  }

  if @next_for(wanted, no_deeper) is some(at) { nearest.push(at) }
  nearest.retain(at => wanted.is_match(@tires[at].value, beside: tire))
  :one(try nearest.min_by(at => tire.tenths_from(@tires[at].value)))
}

pub fn Storeroom.find_deepest(self, wanted: Requirement) -> Pick? { :one(try @next_for(wanted, 0)) }

// The deepest that has a match, and that match. It's the next that will do, since any before it
// would have a match too.
pub fn Storeroom.find_deepest_pair(self, wanted: Requirement) -> Pick? {
  claim if result is some(pick) {
    pick is :pair(outer, inner)
      and outer < inner < @tires.size
      and wanted.is_met_by(@tires[outer].value)
      and wanted.is_met_by(@tires[inner].value)
      and partners.is_fair_match(@tires[outer].value, @tires[inner].value, wanted.limits)
  }

  var outer = try @next_for(wanted, 0)
  loop {
    inner = try @next_for(wanted, outer + 1)
    if wanted.is_match(@tires[inner].value, beside: @tires[outer].value) {
      return :pair(outer, inner)
    }

    outer = inner
  }
}

// The outer tire comes first.
pub fn Storeroom.take_out(edit self, pick: Pick) -> List<Outlook> {
  match pick {
    :one(at) => [@tires.remove(at).value]
    :pair(outer, inner) => {
      later = @tires.remove(inner).value  // This way round, the other stays where it is.
      [@tires.remove(outer).value, later]
    }
  }
}
