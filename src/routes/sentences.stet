// The library of approved sentences. Adding one approves it, and withdrawing it ends the approval.
import error
import json { Json }
import server/http { Created, Reply, Request, Response }
import server/verbs { Verbs }
import ../access { Marketer, Reviewer }
import ../legibility { refuse_blanks }
import ../sentences { Sentence }
import ../state { database }
import ./paging { Page, Wanted }

pub fn add_routes(edit router: http.Router<Text>) {
  router.read("GET /sentences", list)

  // allow(mass-assignment): a reviewer sets every field of a sentence.
  router.write("POST /sentences", approve)
  router.write("DELETE /sentences/:id", withdraw)
}

data SentenceView is Json { id: Text, sentence: Sentence }

fn list(_: Marketer, request: Request, wanted: Wanted) -> Page<SentenceView> {
  database.read(request, state => {
    page = state.sentences.all()
      .page(wanted.from, wanted.limit, (id, sentence) => SentenceView { id, sentence })
    Page { items: page.items, next: page.next }
  })
}

fn approve(by: Reviewer, request: Request, sentence: Sentence) -> Response {
  refuse_blanks(sentence)
  database.write(request, by.caller, (state, tx) => {
    id = tx.new_id()
    state.sentences.insert(id, sentence)
    Created(SentenceView { id, sentence }).respond()
  })
}

fn withdraw(by: Reviewer, request: Request, id: Str) -> Response {
  database.write(request, by.caller, (state, tx) => {
    tx.allow_when_full()
    if not state.sentences.has(id) { fail error.not_found() }
    state.sentences.remove(id)
    http.empty(204)
  })
}
