// How marks are stored, found and removed.
part of state

// Says that staff have marked two products as unlike.
pub data Mark {}

pub data MarkIndexes { second: store.Index<Text> }

MarkIndexes is store.Indexes<(Text, Text), Mark> {
  fn add_keys(edit self, key: (Text, Text), _mark: Mark) { @second.add(key.1) }
}

pub spec fn State.has_mark(self, sku: Str, other: Str) -> Bool {
  @marks.row((sku, other)) is not none or @marks.row((other, sku)) is not none
}

fn mark_key(sku: Str, other: Str) -> (Text, Text) {
  if sku < other { (sku, other) } else { (other, sku) }
}

pub fn State.is_marked(self, sku: Str, other: Str) -> Bool { @marks.has(mark_key(sku, other)) }

pub fn State.mark(edit self, sku: Str, other: Str) { @marks.put(mark_key(sku, other), Mark {}) }

pub fn State.unmark(edit self, sku: Str, other: Str) { @marks.remove(mark_key(sku, other)) }

// In order of their bytes.
pub fn State.marked_with(self, sku: Str) -> List<Text> {
  @marked_with_lesser(sku) + @marked_with_greater(sku)
}

fn State.marked_with_lesser(self, sku: Str) -> List<Text> {
  claim every other: Text { result.has(other) == (@marks.row((other, sku)) is not none) }
  claim result.strictly_sorted((a, b) => a < b)

  @marks.all_with_key(it => it.second, sku).keys().map(((other, _)) => copy other)
}

fn State.marked_with_greater(self, sku: Str) -> List<Text> {
  claim every other: Text { result.has(other) == (@marks.row((sku, other)) is not none) }
  claim result.strictly_sorted((a, b) => a < b)

  @marks.all().under(sku).keys().map(((_, other)) => copy other)
}

pub spec fn has_same_marks(before: State, after: State, sku: Str) -> Bool {
  every key: (Text, Text) {
    if key.0 == sku or key.1 == sku { before.marks.row(key) == after.marks.row(key) }
  }
}

pub proof fn same_marks_are_listed_alike(before: State, after: State, sku: Text) {
  require has_same_marks(before, after, sku)
  require before.marked_with(sku) returns _, after.marked_with(sku) returns _

  claim identical(before.marked_with(sku), after.marked_with(sku))

  same_members_sorted(
    before.marked_with_lesser(sku),
    after.marked_with_lesser(sku),
    (a, b) => a < b,
  )
  same_members_sorted(
    before.marked_with_greater(sku),
    after.marked_with_greater(sku),
    (a, b) => a < b,
  )
}

pub fn State.count_marks(self, sku: Str) -> Int {
  @marks.count_under(sku) + @marks.count_by(it => it.second, sku)
}

pub fn State.remove_marks_of(edit self, sku: Str) {
  // It removes all of this product's marks, and no other.
  claim every key: (Text, Text) {
    @marks.row(key) == if key.0 == sku or key.1 == sku { none } else { (old @marks).row(key) }
  }

  claim @count_marks(sku) == 0

  keys = @marks.all_with_key(it => it.second, sku).keys()
  for at, key in keys {
    invariant every each: (Text, Text) {
      @marks.row(each) == if keys[..at].has(each) { none } else { (old @marks).row(each) }
    }

    @marks.remove(key)
  }

  _ = @marks.remove_range(:under(sku))
  prove every key: (Text, Text) { @marks.rows_with(it => it.second, sku).get(key) is none }
}
