// Lays out the board and the panels, so that the board stays where the last scroll left it.
//
// A page that gets shorter scrolls back, and a board that's too tall to stay at the window's top
// follows the end of the panels. So while the page is scrolled, it keeps the sizes that it had.
import browser
import page

// In pixels. `board_top` is the lowest that the board can be in the window.
data Sizes { height: F64, board_height: F64, board_top: F64 }

var held: Sizes? = none

task follow_scrolling {
  // Listening for "scroll" from the start would take every page test out of the simulated browser.
  await Window.wait_for(["scrollend"])
  loop {
    @held = if window.scroll_y > 0.0 { measure() } else { none }
    await Window.wait_for(["scroll", "resize"])
  }
}

fn measure() -> Sizes? {
  (whole, board) = (try page.rect("main"), try page.rect(".board"))
  Sizes {
    height: whole.height,
    board_height: board.height,
    board_top: whole.y + whole.height - board.height,
  }
}

pub view Columns(board: view(), children: view()) {
  <main style.min-height={if @held is some(sizes) { "{sizes.height}px" } else { none }}>
    <div
      class="dock"
      style.height={if @held is some(sizes) { "{sizes.board_height}px" } else { none }}
      style.top={if @held is some(sizes) { "min(0.75rem, {sizes.board_top}px)" } else { none }}
    >
      board()
    </div>
    children()
  </main>
}
