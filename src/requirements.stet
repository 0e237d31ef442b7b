// What a customer has to do to get a discount.
import unicode
import ./values { Months, Name, Won }

pub type FamilyLines = Int where 2 <= it <= 99

pub data Card { name: Name, monthly_spend: Won }

// Each number is a minimum.
pub type Requirement =
  | family_lines(FamilyLines)
  | contract_months(Months)
  | card(Card)
  | autopay
  | number_transfer
  | trade_in

// Whether everyone who meets this requirement meets the other too.
pub fn Requirement.includes(self, other: Requirement) -> Bool {
  claim every customer: Customer {
    if result and meets(customer, self) { meets(customer, other) }
  }

  match (self, other) {
    (:family_lines(a), :family_lines(b)) => a >= b
    (:contract_months(a), :contract_months(b)) => a >= b
    (:card(a), :card(b)) => a.name == b.name and a.monthly_spend >= b.monthly_spend
    else => self == other
  }
}

// Leaves out each requirement that another includes. Fine print that asked for both two family
// lines and three would mislead a family of two.
pub fn strictest(needs: [Requirement]) -> List<Requirement> {
  claim every need in needs {
    any kept in result { kept.includes(need) }
  }

  claim every kept in result { needs.has(kept) }
  claim every i, kept in result {
    every j, other in result { i == j or not kept.includes(other) }
  }

  // **One spend for each card.** A customer never reads two, of which only the higher is enough.
  claim every i, kept in result {
    every j, other in result {
      if i != j and kept is :card(a) and other is :card(b) {
        unicode.name_key(a.name) != unicode.name_key(b.name)
      }
    }
  }

  var kept = List<Requirement>()
  for need in needs {
    if kept.any(it => it.includes(need)) { continue }
    kept.retain(it => not need.includes(it))
    kept.push(need)
  }

  kept
}

// What the requirements mean, for the claims.
pub spec data Customer {
  family_lines: Int,
  contract_months: Int,
  monthly_spend: Map<Text, Int>,
  has_autopay: Bool,
  transfers_number: Bool,
  trades_in: Bool,
}

pub spec fn meets(customer: Customer, need: Requirement) -> Bool {
  match need {
    :family_lines(lines) => customer.family_lines >= lines
    :contract_months(months) => customer.contract_months >= months
    :card(card) => customer.monthly_spend.get(card.name) is some(won) and won >= card.monthly_spend
    :autopay => customer.has_autopay
    :number_transfer => customer.transfers_number
    :trade_in => customer.trades_in
  }
}

expect strictest([:family_lines(2), :autopay, :family_lines(3), :autopay])
  == [:autopay, :family_lines(3)]

test "each card keeps its own highest spend" {
  small = Requirement.card(Card { name: "a", monthly_spend: 1 })
  large = Requirement.card(Card { name: "a", monthly_spend: 2 })
  other = Requirement.card(Card { name: "b", monthly_spend: 1 })
  expect strictest([large, small, other]) == [large, other]
}
