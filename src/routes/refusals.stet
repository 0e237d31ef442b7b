// Why a draft gets 422, in words that tell a marketer what to change.
import error
import json
import server/http { Request, Response }
import ../eligibility { Ineligible }
import ../headlines { BadHeadline }
import ../pricing { Unpriceable }

pub fn unknown_discount() -> error.Error {
  refusal(
    "unknown_discount",
    "A discount isn't in the catalog. Check each id against the list of discounts.",
  )
}

pub fn unpriceable(why: Unpriceable) -> error.Error {
  match why {
    :discounts_exceed_plan_fee => refusal(
      "discounts_exceed_plan_fee",
      "The discounts come to more than the plan's fee. Remove one, or choose a dearer plan.",
    )
    :discounts_exceed_device_price => refusal(
      "discounts_exceed_device_price",
      "The device discounts need a device that costs at least their sum. Choose one, or use fewer.",
    )
    :installments_outlast_offer => refusal(
      "installments_outlast_offer",
      "The installments outlast the offer. Use fewer, or give the offer more months.",
    )
    :contract_outlasts_offer => refusal(
      "contract_outlasts_offer",
      "A discount's contract outlasts the offer. Remove it, or give the offer more months.",
    )
    :add_on_outlasts_offer(name, months) => refusal(
      "add_on_outlasts_offer",
      "“{name}” needs an add-on for {months} months. Remove it, or give the offer that many.",
    )
  }
}

pub fn bad_headline(why: BadHeadline) -> error.Error {
  match why {
    :month_is_after_offer => refusal(
      "month_is_after_offer",
      "A headline's month is after the offer ends. Choose an earlier one, or add months.",
    )
    :offer_has_no_device => refusal(
      "offer_has_no_device",
      "The offer has no device for a headline to price. Add one, or remove that headline.",
    )
  }
}

pub fn ineligible(why: Ineligible) -> error.Error {
  match why {
    :plan_not_listed(name) => refusal(
      "plan_not_eligible",
      "“{name}” doesn't go with this plan. Choose one of its plans, or remove it.",
    )
    :plan_too_cheap(name, least) => refusal(
      "plan_not_eligible",
      "“{name}” needs a plan of at least {least.with_commas()} won. Choose one, or remove it.",
    )
    :device_not_listed(name) => refusal(
      "device_not_eligible",
      "“{name}” only goes with certain devices. Choose one of its devices, or remove it.",
    )
    :group_shared(one, other, group) => refusal(
      "discounts_conflict",
      "“{one}” and “{other}” share the group {group.trim()}, so keep just one of them.",
    )
    :ages_disjoint(older, younger, least, most) => refusal(
      "no_age_qualifies",
      "Nobody is {least} or over for “{older}” and {most} or under for “{younger}”. Remove one.",
    )
    :add_on_fees_differ(one, other, add_on) => refusal(
      "add_on_fees_differ",
      "“{one}” and “{other}” give different fees for {add_on.trim()}. Remove the one that's wrong.",
    )
  }
}

// An error's own message is logged, so it can't have the names that a marketer wrote.
fn refusal(code: error.Sentence, message: Text) -> error.Error {
  error.with_sentence(error.new(422, code: code), `{message}`, [("message", message)])
}

// The reply to any error. Those from `refusal` get their message here.
pub fn error_response(request: Request, failure: error.Error) -> Response {
  (`{message}`, [(_, message)]) = failure.sentence() else return http.coded_errors(request, failure)
  body = json.object().put("error", failure.client_code()).put("message", message).finish()
  http.json(failure.status, body)
}
