// The page's tooltips. Stet's reads an element's `data-tip` only as it opens, so a view whose tips
// can change has to call `close_if_stale` once they're drawn.
import widgets/tooltips

// Drawing the tooltips afresh is the only way to close one.
var closings = 0

pub view Tips() {
  <tooltips.Tooltips key={@closings}/>
}

pub fn close_if_stale() {
  (shown, _) = Window.find("[role=tooltip]", "").first() else return
  if not Window.find("[data-tip]", "data-tip").any(((tip, _)) => tip == shown) { @closings += 1 }
}
