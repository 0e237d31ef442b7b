// What a customer has to do to get a discount.
import ./values { Months, Name, Won, name_key }

pub type FamilyLines = Int where 2 <= it <= 99

// A customer's age at sign-up.
pub type Age = Int where 0 <= it <= 120

pub data Card { name: Name, monthly_spend: Won }

// A paid service, which is on the first `months` bills.
pub data AddOn { name: Name, monthly_fee: Won, months: Months }

// Each number but `max_age` and an add-on's fee is a minimum.
pub type Requirement =
  | family_lines(FamilyLines)
  | contract_months(Months)
  | card(Card)
  | autopay
  | number_transfer
  | trade_in
  | min_age(Age)
  | max_age(Age)
  | add_on(AddOn)

pub fn Requirement.as_add_on(self) -> AddOn? {
  if self is :add_on(add_on) { add_on } else { none }
}

// Whether everyone who meets this requirement meets the other too.
pub fn Requirement.includes(self, other: Requirement) -> Bool {
  claim every customer: Customer {
    if result and meets(customer, self) { meets(customer, other) }
  }

  @demand().includes(other.demand())
}

// What a requirement is about, and how much of it is needed.
data Demand { subject: Subject, minimum: Int = 0 }

type Subject =
  | family_lines
  | contract_months
  | card(key: Text)
  | autopay
  | number_transfer
  | trade_in
  | min_age
  | max_age
  | add_on(key: Text, monthly_fee: Won)

fn Requirement.demand(self) -> Demand {
  match self {
    :family_lines(lines) => Demand { subject: :family_lines, minimum: lines }
    :contract_months(months) => Demand { subject: :contract_months, minimum: months }
    :card(card) => Demand { subject: :card(name_key(card.name)), minimum: card.monthly_spend }
    :autopay => Demand { subject: :autopay }
    :number_transfer => Demand { subject: :number_transfer }
    :trade_in => Demand { subject: :trade_in }
    :min_age(age) => Demand { subject: :min_age, minimum: age }
    :max_age(age) => Demand { subject: :max_age, minimum: -age }  // A lower limit asks for more.
    :add_on(add_on) => Demand {
      subject: :add_on(name_key(add_on.name), add_on.monthly_fee),
      minimum: add_on.months,
    }
  }
}

fn Demand.includes(self, other: Demand) -> Bool {
  @subject == other.subject and @minimum >= other.minimum
}

// Leaves out each requirement that another includes. Fine print that asked for both two family
// lines and three would mislead a family of two.
pub fn strictest(needs: [Requirement]) -> List<Requirement> {
  claim every need in needs {
    any kept in result { kept.includes(need) }
  }

  claim every kept in result { needs.has(kept) }
  claim every i, kept in result {
    every j, other in result { i == j or not kept.includes(other) }
  }

  // **One spend for each card.** A customer never reads two, of which only the higher is enough.
  claim every i, kept in result {
    every j, other in result {
      if i != j and kept is :card(a) and other is :card(b) { name_key(a.name) != name_key(b.name) }
    }
  }

  // A name's key is too slow to work out for every pair of cards.
  var kept = List<(Demand, Requirement)>()
  for at, need in needs {
    invariant every it in kept { it.0 == it.1.demand() and needs.has(it.1) }
    invariant every done in needs[..at] {
      done.demand() returns _ and any it in kept { it.0.includes(done.demand()) }
    }

    invariant every i, it in kept {
      every j, other in kept { i == j or it.0.subject != other.0.subject }
    }

    demand = need.demand()
    if kept.any(((other, _)) => other.includes(demand)) { continue }
    kept.retain(((other, _)) => not demand.includes(other))
    kept.push((demand, need))
  }

  kept.map(((_, need)) => need)
}

// What the requirements mean, for the claims.
pub spec data Customer {
  family_lines: Int,
  contract_months: Int,
  monthly_spend: Map<Text, Int>,  // by the key of the card's name
  has_autopay: Bool,
  transfers_number: Bool,
  trades_in: Bool,
  age: Int,
  add_on_months: Map<(Text, Won), Int>,  // by the key of the add-on's name, and its fee
}

pub spec fn meets(customer: Customer, need: Requirement) -> Bool {
  match need {
    :family_lines(lines) => customer.family_lines >= lines
    :contract_months(months) => customer.contract_months >= months
    :card(card) =>
      customer.monthly_spend.get(name_key(card.name)) is some(won) and won >= card.monthly_spend
    :autopay => customer.has_autopay
    :number_transfer => customer.transfers_number
    :trade_in => customer.trades_in
    :min_age(age) => customer.age >= age
    :max_age(age) => customer.age <= age
    :add_on(it) => customer.add_on_months.get((name_key(it.name), it.monthly_fee)) is some(months)
      and months >= it.months
  }
}

expect strictest([:family_lines(2), :autopay, :family_lines(3), :autopay])
  == [:autopay, :family_lines(3)]

expect strictest([:max_age(34), :min_age(19), :max_age(24), :min_age(0), :max_age(120)])
  == [:min_age(19), :max_age(24)]

test "each card keeps its own highest spend" {
  small = Requirement.card(Card { name: "a", monthly_spend: 1 })
  large = Requirement.card(Card { name: "a", monthly_spend: 2 })
  other = Requirement.card(Card { name: "b", monthly_spend: 1 })
  expect strictest([large, small, other]) == [large, other]
}

test "an add-on keeps its most months, spelled as by the first to ask for those" {
  asked: List<(Name, Months)> = [("care", 3), ("Care", 6), ("CARE ", 6), ("care", 5)]
  needs = asked.map(((name, months)) => Requirement.add_on(AddOn { name, monthly_fee: 1, months }))
  expect strictest(needs) == [needs[1]]
}
