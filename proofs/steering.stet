// Terms and lemmas for stranding.stet. They show that it strands the column that the rules do, and
// that a side only gives way when that's fair. Nothing here runs.

part of masonry

// Whether a column lags, going by what the columns have recorded.
spec fn Layout.is_lagging(self, column: Int) -> Bool {
  0 <= column < @columns.size
    and every c in 0..@columns.size { @columns[column].end <= @columns[c].end }
    and every c in 0..column { @columns[column].end < @columns[c].end }
    and not @is_near_turn(column, @columns[column].end, min(@max_distance, most_past_shortest))
}

// Whether a column is stranded, going by what the columns have recorded.
spec fn Layout.is_stranded(self, column: Int) -> Bool {
  if @stranding.stranded_by_removal is some(held) { column == held } else { @is_lagging(column) }
}

// The columns and the cards agree on which column is stranded.
proof fn strands_the_same_column(layout: Layout) {
  claim every c in 0..layout.columns.size { layout.scene().is_stranded(c) == layout.is_stranded(c) }
  claim every c in 0..layout.columns.size { layout.scene().is_lagging(c) == layout.is_lagging(c) }

  scene = layout.scene()
  distance = min(layout.max_distance, most_past_shortest)
  prove every c in 0..layout.columns.size { scene.end_of(c) == layout.columns[c].end }
  prove every c in 0..layout.columns.size { scene.is_lagging(c) == layout.is_lagging(c) } by {
    near_turn_counts_cards(layout, c, layout.columns[c].end, distance)
  }
}

// Whether there's a side record for each of these numbers and no other, in ascending order.
spec fn are_side_records_of(side_records: [SideRecord], numbers: [Size]) -> Bool {
  (every record in side_records { numbers.has(record.number) })
    and (every number in numbers {
      any record in side_records { record.number == number }
    })
    and are_in_order(side_records)
}

spec fn are_in_order(side_records: [SideRecord]) -> Bool {
  every j in 0..side_records.size {
    every i in 0..j { side_records[i].number < side_records[j].number }
  }
}

// Whether this is `before` with one card forgotten, and no other difference.
spec fn Stranding.is_without(self, before: Stranding, number: Int) -> Bool {
  @has_forgotten(before, number)
    and @stranded_by_removal == before.stranded_by_removal
    and @placeholder == before.placeholder
}

// The latest side records are those of the latest cards on show, and each bypass got its side.
proof fn bypasses_got_their_sides(layout: Layout, among: Size) {
  spec side_records = latest(layout.stranding.side_records, among)
  spec numbers = latest(layout.numbers_on_show(), among)

  claim side_records.count(record => record.is_bypass)
    <= numbers.count(number => layout.got_its_side(number))

  recorded = layout.stranding.side_records.map(record => Int(record.number))
  prove every n in recorded { layout.numbers_on_show().has(n) } by {
    prove layout.shows(n) and range_list(0, layout.positions.size)[n] == n
  }

  same_members_sorted(recorded, layout.numbers_on_show(), (m, n) => m < n)
  counts_each_bypass(layout, side_records, numbers)
}

proof fn counts_each_bypass(layout: Layout, side_records: [SideRecord], numbers: [Int]) {
  require side_records.size == numbers.size
  require every i, record in side_records {
    if record.is_bypass { layout.got_its_side(numbers[i]) }
  }

  decreases side_records.size
  claim side_records.count(record => record.is_bypass)
    <= numbers.count(number => layout.got_its_side(number))

  if side_records.size > 0 {
    counts_each_bypass(
      layout,
      side_records[..side_records.size - 1],
      numbers[..side_records.size - 1],
    )
  }
}

// A card that's on the side that the rules give it is treated fairly.
proof fn gives_way_fairly(layout: Layout, card: Card, new: Position) {
  require new.is_on(layout.grid)
  require is_on_side(new.column, new.span, layout.scene().side_for(card), layout.grid)
  claim layout.is_fair_to(card, new)

  bypasses_got_their_sides(layout, 12)
  bypasses_got_their_sides(layout, 13)
}
