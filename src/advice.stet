// Chooses what the clerk tells a visitor to do next. clerk.stet puts that into words.
import ./tariff { Quote }
import ./visit { Reply, Visit }

pub type Advice =
  // After a quote.
  | send
  | send_or_bargain
  | short(pence: Int, remedy: Remedy)
  // After a YES or a NO when there's no offer.
  | ask_for_offer
  // After a cut that an approved code word is in the way of. Each takes the code off the form.
  | bargain_again
  | trim_again
  | say_again

// What to do about a quote that's more than the purse.
pub type Remedy = leave | shorten_address | bargain | trim | cut | reword

// `visit` is as the reply left it. Any other reply says for itself what to do.
pub fn choose(reply: Reply, visit: Visit) -> Advice? {
  match reply {
    :quote(quote) | :no_saving(quote) if quote.pence > visit.purse =>
      :short(quote.pence - visit.purse, remedy(reply, quote, visit))
    :quote(_) | :no_saving(_) if is_worth_bargaining(reply, visit) => :send_or_bargain
    :quote(_) | :no_saving(_) => :send
    :refused(:no_offer) if is_worth_bargaining(reply, visit) => :ask_for_offer
    :refused(:in_approved_code(_, _)) if is_worth_bargaining(reply, visit) => :bargain_again
    :refused(:in_approved_code(_, _)) => if visit.can_trim() { :trim_again } else { :say_again }
    :refused(_) | :offer(_) | :wanted(_) | :sent(_) => none
  }
}

fn remedy(reply: Reply, quote: Quote, visit: Visit) -> Remedy {
  if visit.purse < tariff.lowest_price { return :leave }
  if visit.purse < tariff.lowest_price_to(quote.address_words) { return :shorten_address }
  if is_worth_bargaining(reply, visit) { return :bargain }
  if visit.can_trim() { return :trim }
  if visit.can_cut_for_less() { :cut } else { :reword }
}

// A visitor can always BARGAIN, but the clerk doesn't always suggest it.
fn is_worth_bargaining(reply: Reply, visit: Visit) -> Bool {
  // It would undo an approved trim.
  if not visit.left_out.is_empty() { return false }

  // It wouldn't lower a price that the book has already been tried on.
  match reply {
    :no_saving(_) => false
    :quote(_) => not visit.wording.any(word => visit.book.is_code(word))
    else => true
  }
}
