// Logs several of a writer's poems as sent to one magazine.
import time { Date }
import ../dialogs
import ../parts/warnings { Warnings }
import ../reasons
import ../rules/limits
import ../rules/magazines { Magazine, MagazineId }
import ../rules/pieces { Count, MemberId, Piece, PieceId }
import ../rules/placement
import ../rules/submissions { Submission, SubmissionId }
import ../store
import ../words
import ./form_dialog { FormDialog }
import ./pickers { MagazinePicker }

pub view PacketForm(poem: Piece?, magazine: MagazineId?) {
  var writer: MemberId? = poem?.author else first_poet()
  var magazine_id = magazine
  var sent: Date? = store.today
  var ticked: List<PieceId> = if poem is some(first) { [first.id] } else { [] }
  var problem: Text? = none

  live day = @sent else store.today
  live terms = if @magazine_id is some(id) { store.book.magazines.get(id) } else { none }
  live poems = store.poems.filter(it => it.author == @writer)
  live is_late = @day < store.today

  // What may go today goes by the whole log, even if the clock has been set back.
  live log_then = if @is_late { store.book.as_of(@day) } else { store.book }
  live free =
    @poems.filter(it => placement.suggestions(@log_then, it, @day).any(to => to.id == @magazine_id))
  live chosen = @poems.filter(it => @ticked.has(it.id))
  live warnings = warnings_for(@chosen, @terms, @day)

  // The browser doesn't send the form while a required field is blank.
  fn save() {
    (some(to), some(date)) = (@magazine_id, @sent) else return
    if @chosen.is_empty() {
      @problem = "Tick the poems that are in the packet."
      return
    }

    save_packet(copy @chosen, to, date) catch why { @problem = reasons.packet_refusal(why) }
  }

  <FormDialog
    title="Log a packet of poems"
    save={if @warnings.is_empty() { "Save" } else { "Log it anyway" }}
    problem={@problem}
    on.save={save()}
  >
    <div class="fields">
      <label>
        "Writer"
        <select required value={edit @writer}>
          <option value="">"Choose…"</option>
          for poet in store.poets { <option value={Int(poet.id)}>{poet.name}</option> }
        </select>
      </label>
      <MagazinePicker chosen={edit @magazine_id} piece={none}/>
      <label>"Sent on" <input type="date" required value={edit @sent}/></label>
    </div>
    <div class="choices">
      if @writer is none {
        <p class="muted">"Choose a writer to see their poems."</p>
      } else if @terms is none {
        <Poems legend="Poems" poems={@poems} ticked={edit @ticked}/>
      } else {
        <Poems
          legend={if @is_late { "These could go there that day" } else { "These may go there" }}
          poems={@free}
          ticked={edit @ticked}
        />
        <Poems
          legend={if @is_late { "These couldn’t go there that day" } else { "These may not" }}
          poems={@poems.filter(it => not @free.has(it))}
          ticked={edit @ticked}
        />
      }
    </div>
    <Warnings heading="Think twice before sending this" warnings={@warnings}/>
  </FormDialog>
}

view Poems(legend: Str, poems: [Piece], edit ticked: List<PieceId>) {
  if poems.is_empty() { return }

  <fieldset aria-label={legend}>
    <legend>{legend}</legend>
    for poem in poems {
      <label>
        <input
          type="checkbox"
          checked={@ticked.has(poem.id)}
          on.change={
            if checked { @ticked.push(poem.id) } else { @ticked.retain(it => it != poem.id) }
          }
        />
        {poem.title}
      </label>
    }
  </fieldset>
}

// The one whose work is being shown, or else the group's only poet.
fn first_poet() -> MemberId? {
  if store.poets.filter(it => store.shows_writer(it.id)) is [only] { only.id } else { none }
}

// Poems that have the same fault share its warning.
fn warnings_for(poems: [Piece], magazine: Magazine?, sent: Date) -> List<Text> {
  var faults = Map<Text, List<Piece>>()
  for poem in poems {
    for fault in reasons.against(store.book, poem, magazine, sent, store.today) {
      faults.get_or_insert(fault, []).push(poem)
    }
  }

  var warnings = faults.map((fault, named) => "{words.titles(named)}: {fault}")
  if poems.size > 1 and magazine is some(terms) {
    warnings.append(limits_broken(poems[0].author, poems.size, terms, sent))
  }

  warnings
}

fn limits_broken(writer: MemberId, adding: Count, magazine: Magazine, sent: Date) -> List<Text> {
  earlier = limits.sendings(store.book, store.book.as_of(sent).sent_by(writer))
  var warnings = List<Text>()
  if limits.over_packet(earlier, magazine, adding, sent) is some(excess) {
    warnings.push(
      "{magazine.name} takes {words.poems(excess.most)} in a packet, and this one would have {excess.total}."
    )
  }

  if limits.over_queue(earlier, magazine, :poem, adding, sent) is some(excess) {
    have = if sent < store.today { "have had" } else { "have" }
    warnings.push(
      "{magazine.name} reads {words.at_once(excess.most, magazine)} at once from a writer, and would {have} {excess.total}."
    )
  }

  warnings
}

fn save_packet(poems: [Piece], magazine: MagazineId, sent: Date) {
  today = store.today
  batch =
    poems.map(it => Submission { id: SubmissionId(store.new_id()), piece: it.id, magazine, sent })
  store.change(
    "Packet of {words.poems(poems.size)} logged.",
    book => book.put_submissions(batch, today),
  )
  dialogs.close()
}
