// Logs several of a writer's poems as sent to one magazine.
import time { Date }
import ../dialogs
import ../parts/warnings { Warnings }
import ../reasons
import ../rules/magazines { MagazineId }
import ../rules/pieces { MemberId, Piece, PieceId }
import ../rules/placement
import ../rules/submissions { Submission, SubmissionId }
import ../sending_day { SendingDay }
import ../store
import ../words
import ./form_dialog { FormDialog }
import ./pickers { MagazinePicker }

pub view PacketForm(poem: Piece?, magazine: MagazineId?) {
  var writer: MemberId? = poem?.author else first_poet()
  var magazine_id = magazine
  var sent: Date? = store.today
  var ticked: List<PieceId> = if poem is some(first) { [first.id] } else { [] }
  var problem: Text? = none

  live day = SendingDay { date: @sent else store.today, today: store.today }
  live terms = if @magazine_id is some(id) { store.book.magazines.get(id) } else { none }
  live poems = store.poems.filter(it => it.author == @writer)
  live log = @day.log_for_suggestions(store.book)
  live free =
    @poems.filter(it => placement.suggestions(@log, it, @day.date).any(to => to.id == @magazine_id))
  live chosen = @poems.filter(it => @ticked.has(it.id))
  live warnings = reasons.against_packet(store.book, @chosen, @terms, @day)

  // The browser doesn't send the form while a required field is blank.
  fn save() {
    (some(to), some(date)) = (@magazine_id, @sent) else return
    if @chosen.is_empty() {
      @problem = "Tick the poems that are in the packet."
      return
    }

    save_packet(copy @chosen, to, date) catch why { @problem = reasons.packet_refusal(why) }
  }

  <FormDialog
    title="Log a packet of poems"
    save={if @warnings.is_empty() { "Save" } else { "Log it anyway" }}
    problem={@problem}
    on.save={save()}
  >
    <div class="fields">
      <label>
        "Writer"
        <select required value={edit @writer}>
          <option value="">"Choose…"</option>
          for poet in store.poets { <option value={Int(poet.id)}>{poet.name}</option> }
        </select>
      </label>
      <MagazinePicker chosen={edit @magazine_id} piece={none}/>
      <label>"Sent on" <input type="date" required value={edit @sent}/></label>
    </div>
    <div class="choices">
      if @writer is none {
        <p class="muted">"Choose a writer to see their poems."</p>
      } else if @terms is none {
        <Poems legend="Poems" poems={@poems} ticked={edit @ticked}/>
      } else {
        <Poems
          legend={@day.tense("These may go there", "These could go there that day")}
          poems={@free}
          ticked={edit @ticked}
        />
        <Poems
          legend={@day.tense("These may not", "These couldn’t go there that day")}
          poems={@poems.filter(it => not @free.has(it))}
          ticked={edit @ticked}
        />
      }
    </div>
    <Warnings heading="Think twice before sending this" warnings={@warnings}/>
  </FormDialog>
}

view Poems(legend: Str, poems: [Piece], edit ticked: List<PieceId>) {
  if poems.is_empty() { return }

  <fieldset aria-label={legend}>
    <legend>{legend}</legend>
    for poem in poems {
      <label>
        <input
          type="checkbox"
          checked={@ticked.has(poem.id)}
          on.change={
            if checked { @ticked.push(poem.id) } else { @ticked.retain(it => it != poem.id) }
          }
        />
        {poem.title}
      </label>
    }
  </fieldset>
}

// The one whose work is being shown, or else the group's only poet.
fn first_poet() -> MemberId? {
  if store.poets.filter(it => store.shows_writer(it.id)) is [only] { only.id } else { none }
}

fn save_packet(poems: [Piece], magazine: MagazineId, sent: Date) {
  today = store.today
  batch =
    poems.map(it => Submission { id: SubmissionId(store.new_id()), piece: it.id, magazine, sent })
  store.change(
    "Packet of {words.poems(poems.size)} logged.",
    book => book.put_submissions(batch, today),
  )
  dialogs.close()
}
