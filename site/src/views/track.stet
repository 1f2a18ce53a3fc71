// A count laid out from left to right, with the figure that's said under each piece.
import ../rules/count { running_count }
import ../rules/money { Piece, dollar, dollars }
import ./cash { Cash }

// With no `start`, the pieces are shown without figures.
pub view Track(
  start: Int?,
  pile: [Piece],
  label: Str,
  can_put_back: Bool = false,
  on.put_back: Int,
) {
  figures = running_count(start else 0, pile)

  <ol class="track" aria-label={label} tabindex="-1">
    if start is some(cents) {
      <li><span class="from">"from"</span><Figure cents={cents}/></li>
    }
    for position, piece in pile key position {
      <li>
        if can_put_back {
          // The next piece slides under the pointer, where a double click would put it back too.
          <button
            class="plain"
            aria-label="Put back {piece.label}"
            on.click={if event.click_count <= 1 { on.put_back(position) }}
          >
            <Cash piece={piece}/>
          </button>
        } else {
          <Cash piece={piece}/>
        }
        if start is not none { <Figure cents={figures[position]}/> }
      </li>
    }
  </ol>
}

view Figure(cents: Int) {
  <span class="figure" class.whole={cents % dollar == 0}>{dollars(cents)}</span>
}
