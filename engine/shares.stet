// Decides which of a stage's channels is served next. The streams that it reads share it equally by
// their events, and the copies that send one stream share that stream's part in the same way.
// Nothing here waits or reads a clock.

// How many events each of several rivals is ahead by. One that has had nothing to give is just not
// ahead, so it can't save up a share and then shut the others out.
type Leads { totals: List<Size>, level: Size = 0 }

fn Leads.new(count: Size) -> Leads { Leads { totals: List.filled(count, 0) } }

fn Leads.of(self, rival: Size) -> Int { max(@totals[rival] - @level, 0) }

// Notes that a rival has had its turn, with this many events.
fn Leads.note_turn(edit self, rival: Size, count: Size) {
  // It's then ahead by just those events, and the others have caught up by as much as it was ahead.
  claim @of(rival) == count and @totals.size == old @totals.size
  claim every other in 0..@totals.size {
    other == rival or @of(other) == max((old self).of(other) - (old self).of(rival), 0)
  }

  @level = max(@level, @totals[rival])
  @totals[rival] = @level + count
}

// The stream that a channel is part of, and which of that stream's copies feeds it.
type Place { stream: Size, sender: Size }

pub type Shares {
  places: List<Place>,
  streams: Leads,
  senders: List<Leads>,
  // The channels that began with saved events, and haven't been served yet. Leads aren't saved, so
  // these go first, in turn. Crashes could otherwise keep one from ever getting further.
  owed: Set<Size>,
}
  claim @streams.totals.size == @senders.size
  claim every place in @places {
    place.stream < @senders.size and place.sender < @senders[place.stream].totals.size
  }
  claim every method { @places == old @places }

pub spec fn Shares.input_count(self) -> Int { @places.size }

// The stage's streams have these numbers of copies, and their channels are in that order.
pub fn Shares.new(copies: [Size], has_backlog: [Bool]) -> Shares {
  require copies.sum() == has_backlog.size
  claim result.input_count() == has_backlog.size

  var places = List<Place>(), owed = Set<Size>()
  for stream, count in copies {
    for sender in 0..count {
      if has_backlog[places.size] { owed.add(places.size) }
      places.push(Place { stream, sender })
    }
  }

  Shares { places, streams: Leads.new(copies.size), senders: copies.map(Leads.new), owed }
}

// Of the channels that have a batch, one with the lowest rank is served next.
pub type Rank = (Int, Int)

const owed_rank: Rank = (-1, 0)

pub fn Shares.rank(self, input: Size) -> Rank {
  if @owed.has(input) { return owed_rank }

  Place { stream, sender } = @places[input]
  (@streams.of(stream), @senders[stream].of(sender))
}

// Returns a rank that no channel is below, so that a search among many can stop early.
pub fn Shares.lowest_rank(self) -> Rank {
  claim every input in 0..@places.size { result <= @rank(input) }

  if not @owed.is_empty() { return owed_rank }
  (if @senders.size == 1 { @streams.of(0) } else { 0 }, 0)
}

pub fn Shares.note_served(edit self, input: Size, count: Size) {
  Place { stream, sender } = @places[input]
  @streams.note_turn(stream, count)
  @senders[stream].note_turn(sender, count)
  _ = @owed.swap_remove(input)
}
