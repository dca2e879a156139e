// Where a packet's reply leads: each poem that was accepted, and whom to tell.
import ../layout { Layout }
import ../parts/chore_card { PieceChores }
import ../parts/links { PieceLink }
import ../parts/rivals { Rivals }
import ../rules/packets
import ../rules/submissions { Submission, SubmissionId }
import ../store
import ../words

// `id` is that of any submission in the packet.
view Acceptances(id: Int) at "/acceptances/{id}" in Layout {
  live sales = sales_with(SubmissionId(id))
  live sold = store.book.pieces_of(@sales)

  <title>"Whom to tell · Submission Log"</title>
  <header>
    <hgroup>
      <h1>"Whom to tell"</h1>
      <p>
        if @sales.first() is some(sale) {
          "{store.book.magazine_of(sale).name} has accepted {words.titles(@sold)}."
        } else {
          "Nothing in this packet has been accepted."
        }
      </p>
    </hgroup>
    <a class="button" href="/">"Back to the desk"</a>
  </header>
  for piece in @sold {
    <section>
      <h2><PieceLink piece={piece}/></h2>
      <PieceChores piece={piece.id}/>
      <Rivals piece={piece.id}/>
    </section>
  }
}

fn sales_with(id: SubmissionId) -> List<Submission> {
  sent = store.book.submissions.get(id) else return []
  packets.of(store.book, sent).submissions.filter(it => it.outcome is :accepted(_))
}
