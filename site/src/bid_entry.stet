// What a buyer has put in the bid form's two boxes, and what sending it would do.
import ../../share/money { Amount, dollars }
import ../../src/sales { LotView }
import ./typed_amount

pub type FormBox = bid | maximum

// The cursor starts in the main box, and a suggested amount goes there. That's the maximum's after
// "Change", since a bid can't be taken back, and so mustn't be placed by mistake.
pub data Entry { main_box: FormBox, bid: Text = "", maximum: Text = "" }

pub fn Entry.fill_main_box(edit self, amount: Amount) {
  match @main_box {
    :bid => @bid = "{amount}"
    :maximum => @maximum = "{amount}"
  }
}

pub fn Entry.clear(edit self) { (@bid, @maximum) = ("", "") }

// A bid may have a maximum sent with it.
pub type Request = place_bid | set_maximum

// If the request's own box is blank, the form is refused there.
pub fn Entry.request(self, own: LotView) -> Request {
  if not @bid.is_blank() { return :place_bid }
  match @main_box {
    :maximum => :set_maximum
    :bid if not @maximum.is_blank() and own.my_bid is not none => :set_maximum
    :bid => :place_bid
  }
}

pub fn Entry.button_words(self, request: Request) -> Text {
  match (request, typed_amount.read(@bid), typed_amount.read(@maximum)) {
    (:place_bid, some(amount), some(most)) => "Bid {dollars(amount)}, and up to {dollars(most)}"
    (:place_bid, some(amount), none) => "Bid {dollars(amount)}"
    (:place_bid, none, _) => "Place bid"
    (:set_maximum, _, some(most)) => "Set a maximum of {dollars(most)}"
    (:set_maximum, _, none) => "Set maximum"
  }
}
