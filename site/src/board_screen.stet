// The board of what's for sale.
import ../../src/board
import ./layout { Layout }

view BoardScreen() at "/" in Layout {
  live found = await Server.board.browse()

  if @found.is_empty() { <p class="empty">"Nothing is for sale yet."</p> }
  for i, details in @found key i { <p>{details.title}</p> }
}
