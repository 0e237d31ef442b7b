// Why a draft gets 422, in words that tell a marketer what to change.
import error
import json
import server/http { Request, Response }
import ../eligibility { Ineligible }
import ../headlines { BadHeadline }
import ../pricing { Unpriceable }

pub fn unknown_discount() -> error.Error {
  error.new(
    422,
    "A discount isn't in the catalog. Check each id against the list of discounts.",
    code: "unknown_discount",
  )
}

pub fn unpriceable(why: Unpriceable) -> error.Error {
  message: error.Sentence = match why {
    :discounts_exceed_plan_fee =>
      "The discounts come to more than the plan's fee. Remove one, or choose a dearer plan."
    :discounts_exceed_device_price => "The device discounts need a device that costs at least their sum. Choose one, or remove a discount."
    :installments_outlast_offer =>
      "The installments outlast the offer. Use fewer, or give the offer more months."
    :contract_outlasts_offer =>
      "A discount's contract outlasts the offer. Remove it, or give the offer more months."
  }

  error.new(422, message, code: "{why}")
}

pub fn bad_headline(why: BadHeadline) -> error.Error {
  message: error.Sentence = match why {
    :month_is_after_offer => "A headline's month is after the offer ends. Choose an earlier one, or give the offer more months."
    :offer_has_no_device => "A headline gives the device's price, and there's no device. Add one, or remove that headline."
  }

  error.new(422, message, code: "{why}")
}

pub fn ineligible(why: Ineligible) -> error.Error {
  match why {
    :plan_not_listed(name) => with_names(
      "plan_not_eligible",
      "“{name}” doesn't go with this plan. Choose one of its plans, or remove it.",
    )
    :plan_too_cheap(name, least) => with_names(
      "plan_not_eligible",
      "“{name}” needs a plan of at least {least.with_commas()} won. Choose one, or remove it.",
    )
    :device_not_listed(name) => with_names(
      "device_not_eligible",
      "“{name}” only goes with certain devices. Choose one of its devices, or remove it.",
    )
    :group_shared(one, other, group) => with_names(
      "discounts_conflict",
      "“{one}” and “{other}” are both in the group {group}, so they can't be combined. Remove one.",
    )
    :ages_disjoint(older, younger, least, most) => with_names(
      "no_age_qualifies",
      "Nobody is both {least} or over for “{older}” and {most} or under for “{younger}”. Remove one.",
    )
  }
}

// An error's own message is logged, so it can't have the names that a marketer wrote.
fn with_names(code: error.Sentence, message: Text) -> error.Error {
  error.with_sentence(error.new(422, code: code), `{message}`, [("message", message)])
}

// The reply to any error. Those from `with_names` get their message here.
pub fn error_response(request: Request, failure: error.Error) -> Response {
  (`{message}`, [(_, message)]) = failure.sentence() else return http.coded_errors(request, failure)
  body = json.object().put("error", failure.client_code()).put("message", message).finish()
  http.json(failure.status, body)
}
