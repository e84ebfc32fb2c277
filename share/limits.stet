// A feature's limit, such as two fitted units in any five.

pub const max_span = 20

pub type Span = Int where 2 <= it <= max_span, "Enter a run of 2 to 20 positions."
pub type Most = Int where 1 <= it <= max_span, "Enter from 1 to 20 units."

// Any `span` consecutive positions may hold at most `most` fitted units.
pub data Limit { most: Most, span: Span }
  where most <= span, "A run can't hold more units than it has positions."

pub fn Limit.label(self) -> Text { "{@most} in any {@span}" }
