// A writing group's log of what it has sent to magazines.
import calls { CallError }
import widgets/dialog
import ./backups
import ./layout { Layout, Missing }
import ./screens/acceptances
import ./screens/desk
import ./screens/group
import ./screens/history
import ./screens/magazine
import ./screens/magazines
import ./screens/piece
import ./screens/pieces
import ./store

// `erase` needs a yes, and only it and a backup may use `replace_all`.
claim before backups.erase(_) { dialog.confirm returned true }
claim never uses store.replace_all except [backups.erase, backups.put_back]

view NotFound(_error: CallError) at else in Layout { <Missing what="page"/> }
