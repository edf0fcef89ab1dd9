part of free_rides

// Picking more of one listing adds to the count of its height, and to no other.
proof fn adds_to_one_count(
  listings: [Listed],
  picks: Picks,
  more: Picks,
  order: Order,
  fuller: Order,
  listed: Listed,
  extra: Int,
) {
  require are_distinct(listings) and listings.has(listed)
  require has_heights_of(order.lines, listings, picks)
    and has_heights_of(fuller.lines, listings, more)
  require every id: Text {
    (more.get(id) else 0) == (picks.get(id) else 0) + if id == listed.id { extra } else { 0 }
  }

  claim fuller.counts() == with_trays(order.counts(), listed.plant.height, extra)

  if listings.find_where(it => it == listed) is some(at) {
    prove every height in 0..121 {
      fuller.counts()[height]
        == order.counts()[height] + if height == listed.plant.height { extra } else { 0 }
    } by {
      sum_differs_at(
        listings,
        at,
        it => picked_of_height(it, more, height),
        it => picked_of_height(it, picks, height),
      )
    }
  }
}
