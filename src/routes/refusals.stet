// Why a draft gets 422, in words that tell a marketer what to change.
import error
import ../headlines { BadHeadline }
import ../pricing { Unpriceable }

pub fn unknown_discount() -> error.Error {
  error.new(
    422,
    "A discount isn't in the catalog. Check each id against the list of discounts.",
    code: "unknown_discount",
  )
}

pub fn unpriceable(why: Unpriceable) -> error.Error {
  message: error.Sentence = match why {
    :discounts_exceed_plan_fee =>
      "The discounts come to more than the plan's fee. Remove one, or choose a dearer plan."
    :discounts_exceed_device_price => "The device discounts need a device that costs at least their sum. Choose one, or remove a discount."
    :installments_outlast_offer =>
      "The installments outlast the offer. Use fewer, or give the offer more months."
    :contract_outlasts_offer =>
      "A discount's contract outlasts the offer. Remove it, or give the offer more months."
  }

  error.new(422, message, code: "{why}")
}

pub fn bad_headline(why: BadHeadline) -> error.Error {
  message: error.Sentence = match why {
    :month_is_after_offer => "A headline's month is after the offer ends. Choose an earlier one, or give the offer more months."
    :offer_has_no_device => "A headline gives the device's price, and there's no device. Add one, or remove that headline."
  }

  error.new(422, message, code: "{why}")
}
