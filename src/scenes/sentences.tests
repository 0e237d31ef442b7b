// Approving sentences, and withdrawing them.
import server/scenarios
import ../main { with_server }
import ./bodies { Sentence }
import ./calls { approve, approved_sentences, hire, log_in }

with scenarios

test "only a reviewer approves and withdraws sentences" {
  with_server(() => {
    (mina, ro) = (hire("mina", "marketer"), hire("ro", "reviewer"))
    family = Sentence { text: `가족 {family_lines}회선 결합 시.`, covers: ["family_lines"] }
    expect approve(mina, family).status() == 403
    expect approve(ro, Sentence { ..family, text: "가족 결합 시." }).status() == 400

    id = approve(ro, family).text_at("id")
    expect approved_sentences(mina).map(it => it.sentence) == [family]
    expect mina.delete("/sentences/{id}").status() == 403
    expect ro.delete("/sentences/{id}").status() == 204
    expect ro.delete("/sentences/{id}").status() == 404
  })
}

test "a 501st sentence is refused until another is withdrawn" {
  set_time_limit(2m)
  with_server(() => {
    (boss, autopay) = (log_in("boss"), Sentence { text: "자동이체 시.", covers: ["autopay"] })
    id = approve(boss, autopay).text_at("id")
    for _ in 1..500 { expect approve(boss, autopay).status() == 201 }

    refused = approve(boss, autopay)
    expect refused.status() == 409 and refused.text_at("error") == "conflict"
    expect refused.text_at("message") == "There are already 500 approved sentences."
    expect approved_sentences(boss).size == 500

    expect boss.delete("/sentences/{id}").status() == 204
    expect approve(boss, autopay).status() == 201
  })
}
