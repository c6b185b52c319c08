// An Order as a tab saves it. A tab may stay open for months, so this form mustn't change, and each
// field that was added later has a default.
part of order

type SavedOrder {
  today: Lengths,
  last_fade: LastFade? = none,
  shape_today: BeardShape = :full,
  remainders: Remainders = Remainders {},
  cut: Cut,
  has_chosen_beard: Bool,
}
  // These are an Order's own rules, and a saved visit that breaks one is dropped.
  claim @has_chosen_beard or @cut.lengths.beard == @today.beard
  claim if @last_fade is some(last) { last.edge <= @today.sides }

// How far his estimates go beyond the notches in `today`.
data Remainders { top: Halves = 0, sides: Halves = 0 }

pub SavedOrder is Json
pub Remainders is Json

pub Order is StandIn {
  fn stand_in(self) -> SavedOrder {
    (top, top_halves) = notch_and_halves(@top_today)
    (sides, sides_halves) = notch_and_halves(@sides_today)
    SavedOrder {
      today: Lengths { top, sides, beard: @beard_today },
      last_fade: @last_fade,
      shape_today: @shape_today,
      remainders: Remainders { top: top_halves, sides: sides_halves },
      cut: @cut,
      has_chosen_beard: @has_chosen_beard,
    }
  }

  fn from_stand_in(take saved: SavedOrder) -> Order? {
    Order {
      top_today: try estimate_of(saved.today.top, saved.remainders.top),
      sides_today: try estimate_of(saved.today.sides, saved.remainders.sides),
      beard_today: saved.today.beard,
      last_fade: saved.last_fade,
      shape_today: saved.shape_today,
      cut: saved.cut,
      has_chosen_beard: saved.has_chosen_beard,
    }
  }
}

pub proof fn order_reads_back(order: Order) { claim Order.from_stand_in(order.stand_in()) == order }
