// A writing group's log of what it has sent to magazines.
import calls { CallError }
import ./layout { Layout, Missing }
import ./screens/desk
import ./screens/group
import ./screens/history
import ./screens/magazine
import ./screens/magazines
import ./screens/piece
import ./screens/pieces

view NotFound(_error: CallError) at else in Layout { <Missing what="page"/> }
