// The one dialog that's open, which any screen can ask for.
import ./forms/correction_form { CorrectionForm }
import ./forms/letter_form { LetterForm }
import ./forms/magazine_form { MagazineForm }
import ./forms/member_form { MemberForm }
import ./forms/packet_form { PacketForm }
import ./forms/piece_form { PieceForm }
import ./forms/reply_form { ReplyForm }
import ./forms/restore_form { RestoreForm }
import ./forms/submission_form { SubmissionForm }
import ./letters { Purpose }
import ./rules/magazines { Magazine, MagazineId }
import ./rules/packets { Packet }
import ./rules/pieces { Member, Piece, PieceId }
import ./rules/submissions { Stage, Submission }
import ./store { Saved }

pub type Dialog =
  | send(PieceId?, MagazineId?)
  | send_packet(Piece?, MagazineId?)
  // The form starts with this stage chosen.
  | update(Submission, Stage)
  | reply(Packet)
  | correct(Packet)
  | letter(Purpose, Submission)
  // `was` is the log as it stood when the question was put.
  | restore(backup: Saved, was: Saved)
  | member(Member?)
  | piece(Piece?)
  | magazine(Magazine?)

var current: Dialog? = none

pub fn open(dialog: Dialog) { @current = dialog }

pub fn close() { @current = none }

pub view OpenDialog() {
  dialog = @current else return

  match dialog {
    :restore(backup, was) => <RestoreForm backup={backup} was={was}/>
    :member(was) => <MemberForm key={was?.id} was={was}/>
    :magazine(was) => <MagazineForm key={was?.id} was={was}/>
    :piece(was) => <PieceForm key={was?.id} was={was}/>
    :letter(purpose, about) => <LetterForm key={about.id} purpose={purpose} submission={about}/>
    :send(piece, magazine) => <SubmissionForm piece={piece} magazine={magazine}/>
    :send_packet(poem, magazine) => <PacketForm key={poem?.id} poem={poem} magazine={magazine}/>
    :reply(was) => <ReplyForm key={was.envelope} was={was}/>
    :correct(was) => <CorrectionForm key={was.envelope} was={was}/>
    :update(was, stage) => <SubmissionForm
      key={was.id}
      was={was}
      piece={was.piece}
      magazine={was.magazine}
      first_stage={stage}
    />
  }
}
