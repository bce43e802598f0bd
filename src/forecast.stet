// Says what a product would have sold, from its usual share and its promotions.
import ./demand { Background, Demand, History }
import ./product { Product }
import ./seasons { Pace }
import ./traffic { Span, Traffic }

// What's known of a product's demand. `listed` is the traffic in which it could be bought, and
// `usual` is the part of that outside its promotions, which is all that `history` has.
pub data Outlook { listed: Traffic, usual: Traffic, history: History }

pub fn Outlook.new(product: Product, listed: Traffic) -> Outlook {
  usual = listed.without(product.promotions)
  Outlook { listed, history: History.in_part(Background(product, listed), usual), usual }
}

// The same, with a usual share that's learned only from these spells.
pub fn Outlook.only(self, spells: [Span]) -> Outlook {
  Outlook { listed: @listed, usual: @usual, history: @history.only(spells, @usual) }
}

// Stops learning from an episode.
pub fn Outlook.leave_out_silence(edit self, span: Span) { @history.leave_out_silence(span, @usual) }

pub fn Outlook.purchases(self) -> Size { @history.purchases.size }

// The purchases outside promotions, as they compare with `demand`.
pub fn Outlook.pace(self, demand: Demand) -> Pace {
  Pace { history: @history, demand, traffic: @usual }
}
