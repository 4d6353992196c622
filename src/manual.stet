// What the server tells a newcomer.
import ./colony { max_players, pay }
import ./decay { old_age }
import ./game { decades }
import ./plan { cell_cost }

pub const welcome = """
  Welcome to A Century of Lichen.
  Type `join GAME NAME` to play, or `rules`, or `help`.
  """

pub const help = """
  games             list the games that are waiting for players
  join GAME NAME    take a seat in a game, and make the game if it's new
  bot               add a wild lichen as a player
  start             begin the century
  say WORDS         talk to everyone in your game, before the start or after

  map               show the boulder, and each player's area
  plan              show your numbered stretches, on the map and in a list
  grow 1 4 7=20     cover stretches 1 and 4, and put 20 on 7 (7=0 takes it off)
  preview           show how the decade would end if the others rested
  preview 1 4=0     show that as if after `grow 1 4=0`, but change nothing
  auto              spend what you have left, as wild lichen would
  clear             take back your whole plan
  done              let the decade pass, once everyone is done
  rest              be done, and save all of this decade's growth

  leave             give up your seat for good
  resume GAME KEY   get your seat back on a new connection, or the game's result
  rules             explain the game
  quit              close the connection
  """

pub fn rules() -> Text {
  """
    Up to {max_players} players tend lichen. Cover the most cells after {decades} decades to win.

    THE MAP is a cube, unfolded. Cells touch across every edge of the cube, so
    x9 is next to a9, and g1 to both a7 and x7. Bare rock is . where it's sunny
    and ~ where it's damp. Lichen is a capital letter, or a small one if it's old.

    EARN. Each decade, a colony earns growth for each of its edges that touches
    bare rock: {pay(:sunny)} from a sunny cell, {pay(:damp)} from a damp one. What's unspent is saved.

    GROW. Divide each colony's growth among its numbered stretches of rim. Every
    {cell_cost} on a stretch reaches one more of its cells, in the order listed, and the
    whole amount is spread evenly over the cells reached. Plans are secret.

    CONTEST. A stretch marked ! has a cell that a rival can reach. Whoever puts
    the most on a cell gets it, a tie leaves it bare, and nobody gets a refund.

    CRUMBLE. Lichen is old at {old_age(:sunny)} decades in the sun, and {old_age(:damp)} in the damp. After
    everyone has grown, old cells that touch no bare rock become bare rock, for
    anyone to take. If that would kill a colony, its youngest cell survives.

    SPLIT. The pieces of a broken colony share its savings by area. Your colonies
    fuse when they touch, and pool theirs.

    PREVIEW. `preview` shows the decade's end if all your rivals rested. You'd
    grow each + and !, but a rival can reach a !. Your * cells would crumble, and
    so would a rival's - cells. A ? is an old cell of yours that rivals might
    close in. You're sure of each + and each cell with your letter.

    WORTH. A stretch is worth your previewed area, less what that would be with
    nothing on it. Two stretches that reach the same cell may each be worth 0,
    though you'd lose the cell if you took the growth off both.
    """
}
