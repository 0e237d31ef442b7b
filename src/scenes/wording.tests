// Which of the approved sentences an edition gets.
import server/scenarios
import ../main { with_server }
import ./bodies {
  Card, Discount, Draft, Sentence, all_formats, s27_with_interest, short_plan_sentence,
}
import ./calls { approve, fine_prints, formats_of, release }
import ./office { open_office }

with scenarios

test "a banner that doesn't fit stays withheld until shorter wording is approved and released" {
  with_server(() => {
    (office, card) = (open_office(), Card { name: "신한카드 딥드림 플래티넘" })
    demanding = Discount {
      requires: [:card(card), :autopay, :number_transfer, :trade_in, :family_lines(3)],
    }

    id = office.publish(office.draft_with([demanding], Draft { device: s27_with_interest }))
    expect formats_of(id) == ["shelf_card", "listing"]
    expect office.ro.get("/offers/{id}").text_at("editions.0.withheld.reason") == "too_long"

    terse = Sentence {
      text: "자동이체·번호이동·반납 시.",
      covers: ["autopay", "number_transfer", "trade_in"],
      formats: ["banner"],
    }

    expect approve(office.ro, terse).status() == 201
    expect formats_of(id) == ["shelf_card", "listing"]
    expect release(office.ro, office.ro.get("/offers/{id}")).status() == 200
    expect formats_of(id) == all_formats
  })
}

test "of two wordings that are equally short, the one whose first sentence is older wins" {
  both = Sentence { text: `{plan} 월 {plan_fee}원, {last_day}까지.`, covers: ["plan", "deadline"] }
  deadline = Sentence { text: `{last_day}까지.`, covers: ["deadline"] }
  in_order: List<Sentence> = [deadline, both, short_plan_sentence]
  (wording, expected): (List<Sentence>, Text) = each(
    (in_order, "5G 월 75,000원, 2099-03-31까지."),
    (in_order.reversed(), "5G 월 75,000원. 2099-03-31까지."),
  )
  with_server(() => {
    drafted = open_office(wording).save_with([Discount { last_day: "2099-03-31" }])
    expect fine_prints(drafted) == List.filled(3, expected)
  })
}
