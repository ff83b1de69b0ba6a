// The search works from what the columns have recorded, while the rules are about the cards. These
// lemmas connect the two.

part of masonry

// A place that the columns accept is clear of every card, and in a hole only if it's near its turn.
proof fn follows_the_rules(layout: Layout, new: Position, side: Side?) {
  spec rows = new.height + layout.grid.gap

  require new.is_on(layout.grid), new.y + rows <= Int.max_value()
  require layout.accepts(new.column, new.span, new.y, rows)
  require is_on_side(new.column, new.span, side, layout.grid)
  require every column: Int, y: Int {
    if y < new.y and is_on_side(column, new.span, side, layout.grid) {
      not layout.accepts(column, new.span, y, rows)
    }
  }

  claim every p in layout.shown() { p.is_apart_from(new, layout.grid.gap) }
  claim every p in layout.shown() {
    if p.is_below(new) { layout.is_near_turn(new.column, new.y, layout.max_distance) }
  }

  claim layout.scene().is_highest_allowed(new, side)

  prove every column: Int, y: Int {
    if y <= new.y {
      layout.scene().allows(column, new.span, y, new.height)
        == layout.accepts(column, new.span, y, rows)
    }
  } by {
    accepts_what_is_allowed(layout, column, new.span, y, new.height)
  }

  prove every p in layout.shown() { p.is_apart_from(new, layout.grid.gap) } by {
    apart_is_clear(p, new, layout.grid)
  }
}

// What the columns have recorded gives the same verdict as the cards themselves.
proof fn accepts_what_is_allowed(layout: Layout, column: Int, span: Int, y: Int, height: Int) {
  require span >= 1, height >= 1, y + height + layout.grid.gap <= Int.max_value()
  claim layout.scene().allows(column, span, y, height)
    == layout.accepts(column, span, y, height + layout.grid.gap)

  near_turn_counts_cards(layout, column, y, layout.max_distance)

  gap = layout.grid.gap
  bottom = y + height + gap
  if layout.accepts(column, span, y, height + gap) {
    prove every p in layout.shown() {
      if p.meets(column, span) {
        (p.y + p.height + gap <= y or bottom <= p.y)
          and (p.y <= y or not layout.is_past_ends(column, span, y))
      }
    } by {
      prove p.covers(max(p.column, column)) and p.leaves_free(max(p.column, column), y, bottom, gap)
    }
  }
}

// The reading order gives the same verdict as counting the cards that it would be read ahead of.
proof fn near_turn_counts_cards(layout: Layout, column: Int, y: Int, distance: Size) {
  claim layout.is_near_turn(column, y, distance) == layout.scene().is_near_turn(column, y, distance)

  as_read = layout.shown()

  // The cards that it would be read ahead of are all at the end of the reading order.
  kept = as_read.size - distance
  if kept > 0 and not layout.is_near_turn(column, y, distance) {
    prove as_read[kept - 1..].count(p => not p.precedes(y, column)) == distance + 1
    count_join(as_read[..kept - 1], as_read[kept - 1..], p => not p.precedes(y, column))
  }
}

// The columns and the cards agree on which column is stranded.
proof fn strands_the_same_column(layout: Layout) {
  claim every c in 0..layout.columns.size { layout.scene().is_stranded(c) == layout.is_stranded(c) }
  claim every c in 0..layout.columns.size { layout.scene().is_lagging(c) == layout.is_lagging(c) }

  scene = layout.scene()
  distance = min(layout.max_distance, most_past_shortest)
  prove every c in 0..layout.columns.size { scene.end_of(c) == layout.columns[c].end }
  prove every c in 0..layout.columns.size { scene.is_lagging(c) == layout.is_lagging(c) } by {
    near_turn_counts_cards(layout, c, layout.columns[c].end, distance)
  }
}

// The place that the search prefers is the one that the rules prefer.
proof fn breaks_ties(layout: Layout, new: Position, side: Side?, stranded: Int?) {
  spec rows = new.height + layout.grid.gap

  require new.is_on(layout.grid), new.y + rows <= Int.max_value()
  require every c: Int { layout.is_stranded(c) == (stranded == c) }
  require if stranded is some(at) { 0 <= at < layout.columns.size }
  require every other in 0..layout.grid.column_count - new.span + 1 {
    if is_on_side(other, new.span, side, layout.grid)
        and layout.accepts(other, new.span, new.y, rows) {
      is_preferred(new.column, other, new.span, stranded)
    }
  }

  claim layout.scene().wins_ties(new, side)

  scene = layout.scene()
  strands_the_same_column(layout)
  prove if stranded is some(at) { scene.is_stranded(at) }

  prove every other in 0..layout.columns.size {
    if is_on_side(other, new.span, side, layout.grid)
        and scene.allows(other, new.span, new.y, new.height) {
      is_preferred(new.column, other, new.span, stranded)
    }
  } by {
    accepts_what_is_allowed(layout, other, new.span, new.y, new.height)
  }
}

// The latest side records are those of the latest cards on show, and each bypass got its side.
proof fn bypasses_got_their_sides(layout: Layout, among: Size) {
  spec side_records = latest(layout.stranding.side_records, among)
  spec numbers = latest(layout.numbers_on_show(), among)

  claim side_records.count(record => record.is_bypass)
    <= numbers.count(number => layout.got_its_side(number))

  recorded = layout.stranding.side_records.map(record => Int(record.number))
  prove every n in recorded { layout.numbers_on_show().has(n) } by {
    prove layout.shows(n) and range_list(0, layout.positions.size)[n] == n
  }

  same_members_sorted(recorded, layout.numbers_on_show(), (m, n) => m < n)
  counts_each_bypass(layout, side_records, numbers)
}

proof fn counts_each_bypass(layout: Layout, side_records: [SideRecord], numbers: [Int]) {
  require side_records.size == numbers.size
  require every i, record in side_records {
    if record.is_bypass { layout.got_its_side(numbers[i]) }
  }

  decreases side_records.size
  claim side_records.count(record => record.is_bypass)
    <= numbers.count(number => layout.got_its_side(number))

  if side_records.size > 0 {
    counts_each_bypass(
      layout,
      side_records[..side_records.size - 1],
      numbers[..side_records.size - 1],
    )
  }
}

// A card that's on the side that the rules give it is treated fairly.
proof fn gives_way_fairly(layout: Layout, card: Card, new: Position) {
  require new.is_on(layout.grid)
  require is_on_side(new.column, new.span, layout.scene().side_for(card), layout.grid)
  claim layout.is_fair_to(card, new)

  bypasses_got_their_sides(layout, 12)
  bypasses_got_their_sides(layout, 13)
}
