// Compares the server with a plain model of what stores get, after any few actions by the staff.
import server/scenarios { anonymous, move_clock, power_loss, start }
import ../main { with_server }
import ./bodies { Discount, Draft, family_discount, s27_with_interest, sample_wording }
import ./calls {
  advertisements, approve, close_discount, formats_of, move_day, put_draft, release, take_down,
}
import ./office { Office, open_office }

with scenarios

// There are two offers. The first has a discount with no last day, and the second also has one that
// closes tonight, which its banner's price doesn't need.
type Which = Int where 0 <= it <= 1

// The model's days are in March 2027, and having no last day is like having the 31st.
type Day = Int where 1 <= it <= 3

type Action =
  | change_fee(Which)
  | release(Which)
  | take_down(Which)
  | close_discount(Which)
  | move_day(Which, Day)
  | replace_sentence
  | withdraw_sentence
  | pass_six_hours
  | lose_power

type Actions = List<Action> where it.size <= 8

data ModelOffer { id: Text, draft: Draft, fee: Int = 75_000, release: ModelRelease? = none }
data ModelRelease { fee: Int, sentence_id: Text, last_days: [Int; 2] }

// `sentence_id` is the one sentence for the plan, which every edition needs.
data Model {
  office: Office,
  offers: List<ModelOffer>,
  discount_ids: [Text; 2],
  is_closed: [Bool; 2] = [false, false],
  last_days: [Int; 2] = [31, 1],
  hour: Int = 18,  // in Korea, since the month began
  sentence_id: Text?,
}

fn Model.new() -> Model {
  office = open_office()
  lasting = office.add_discount(family_discount)
  closing = office.add_discount(Discount {
    name: "오늘",
    benefit: :won_off_plan(500),
    months: 1,
    last_day: "2027-03-01",
  })

  first = Draft {
    device: s27_with_interest,
    discounts: [lasting],
    headlines: [:payment_in_month(2)],
  }

  second = Draft { ..first, discounts: [lasting, closing] }
  offers = [first, second].map(draft => ModelOffer { id: office.save(draft).text_at("id"), draft })
  Model {
    offers,
    discount_ids: [lasting, closing],
    sentence_id: office.sentence_id("plan"),
    office,
  }
}

fn Model.is_open(self, which: Which) -> Bool { not @is_closed[..which + 1].has(true) }

fn Model.today(self) -> Int { 1 + @hour / 24 }

// Takes the action on the server and in the model, and compares their answers.
fn Model.apply(edit self, action: Action) {
  (mina, ro) = (@office.mina, @office.ro)
  match action {
    :change_fee(which) => {
      edit offer = @offers[which]
      saved = put_draft(mina, offer.id, offer.draft.with_plan_fee(offer.fee + 1))
      expect saved.status() == if offer.release is none { 200 } else { 409 }
      if offer.release is none { offer.fee += 1 }
    }
    :release(which) => {
      reply = release(ro, ro.get("/offers/{@offers[which].id}"))
      if not @is_open(which) {
        expect reply.text_at("error") == "discount_closed"
      } else if @sentence_id is some(sentence_id) {
        expect reply.status() == 200
        @offers[which].release = ModelRelease {
          fee: @offers[which].fee,
          sentence_id,
          last_days: @last_days,
        }
      } else {
        expect reply.text_at("error") == "nothing_fits"
      }
    }
    :take_down(which) => {
      expect take_down(mina, @offers[which].id).status() == 204
      @offers[which].release = none
    }
    :close_discount(which) => {
      expect close_discount(mina, @discount_ids[which]).status() == 200
      @is_closed[which] = true
    }
    :move_day(which, day) => {
      reply = move_day(mina, @discount_ids[which], "2027-03-0{day}")
      expect reply.status()
        == if @is_closed[which] { 409 } else if day < @today() { 422 } else { 200 }
      if reply.status() == 200 { @last_days[which] = day }
    }
    :replace_sentence => {
      @apply(:withdraw_sentence)
      same_words = sample_wording.first_where(it => it.covers == ["plan"])
        else panic("there's a sample for each kind")
      @sentence_id = approve(ro, same_words).text_at("id")
    }
    :withdraw_sentence => if @sentence_id.take() is some(id) {
      expect ro.delete("/sentences/{id}").status() == 204
    }
    :pass_six_hours => {
      move_clock(6h)
      @hour += 6
      for which in 0..2 {
        if @last_days[which] < @today() { @is_closed[which] = true }
      }
    }
    :lose_power => {
      power_loss()
      start([])
    }
  }

  @expect_stores_agree()
  @expect_staff_are_told()
}

fn earliest(days: [Int]) -> Int { days.min() else panic("an offer has a discount") }

fn Model.expect_stores_agree(self) {
  for which, offer in @offers {
    if offer.release is some(it) and @is_open(which) and it.sentence_id == @sentence_id {
      // Each of these editions relies on so many of the discounts.
      var in_time = List<Text>()
      for (format, count) in [("banner", 1), ("shelf_card", 1), ("listing", which + 1)] {
        if earliest(it.last_days[..count]) <= earliest(@last_days[..count]) { in_time.push(format) }
      }

      expect formats_of(offer.id) == in_time
      for format in in_time {
        fetched = anonymous().get("/published/{format}/{offer.id}")
        expect fetched.int_at("editions.0.price") == it.fee - 10_000 + 44_276
        day = earliest(@last_days[..which + 1])
        if day < 31 { expect fetched.text_at("last_day") == "2027-03-0{day}" }
      }
    } else {
      expect formats_of(offer.id) == []
    }
  }
}

// Each release here has an edition in every format, so staff have to hear of any that's missing.
fn Model.expect_staff_are_told(self) {
  listed = @office.mina.get("/offers")
  for which, offer in @offers {
    whole = @office.mina.get("/offers/{offer.id}")
    if offer.release is not none and @is_open(which) {
      lost = advertisements(offer.id).count(it => it.status() == 404)
      expect listed.int_at("items.{which}.editions_down") == lost
      expect whole.int_at("editions_down") == lost
    } else {
      expect not listed.json_at("items.{which}").contains("editions_down")
      expect not whole.contains("editions_down")
    }
  }
}

test "stores get what a plain model says, whatever the staff do" (actions: Actions) {
  set_time_limit(5m)
  with_server(() => {
    var model = Model()
    for action in [Action.release(0), :release(1)] + actions + [:release(0), :release(1)] {
      model.apply(action)
    }
  })
}
