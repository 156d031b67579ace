// Where a finding is in the strip: how far along the road, and how near to its line.
import ./road { Place, Tenths }
import ./span

// How near it comes to the line on each side, rounded down, if it's on that side at all.
pub data Sides { left: Tenths?, right: Tenths? }

pub const on_the_line = Sides { left: 0.0, right: 0.0 }

pub data Extent { from: Place, to: Place, sides: Sides }

// The other is within this one along the road, and no nearer to the line on either side.
pub spec fn Extent.holds(self, other: Extent) -> Bool {
  opaque
  @from.is_at_most(other.from)
    and other.to.is_at_most(@to)
    and (other.sides.left is not some(far) or (@sides.left is some(near) and near <= far))
    and (other.sides.right is not some(far) or (@sides.right is some(near) and near <= far))
}

// Whether joining the other to this one would change nothing.
pub fn Extent.covers(self, other: Extent) -> Bool {
  claim result == @holds(other)

  not other.from.is_before(@from)
    and not @to.is_before(other.to)
    and is_as_near(@sides.left, other.sides.left)
    and is_as_near(@sides.right, other.sides.right)
}

pub fn Extent.union(self, other: Extent) -> Extent {
  claim result.holds(self) and result.holds(other)
  claim every inner: Extent {
    if @holds(inner) or other.holds(inner) { result.holds(inner) }
  }

  proof span.order_is_transitive()
  Extent {
    from: if other.from.is_before(@from) { other.from } else { @from },
    to: if @to.is_before(other.to) { other.to } else { @to },
    sides: Sides {
      left: nearer(@sides.left, other.sides.left),
      right: nearer(@sides.right, other.sides.right),
    },
  }
}

fn is_as_near(first: Tenths?, second: Tenths?) -> Bool {
  second is not some(other) or (first is some(distance) and distance <= other)
}

fn nearer(first: Tenths?, second: Tenths?) -> Tenths? {
  if is_as_near(first, second) { first } else { second }
}
