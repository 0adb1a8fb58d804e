// Line drawings of a cell's parts. Each stands on the bottom edge of a 48 by 48 square.
import ../../share/contest { Contest }
import ../../share/listing { Kind, Listing }

table outline(kind: Kind) -> Literal {
  :arm        => "M9 47v-6h18v6z M13 41l1-5.5 M23 41l-1-5.5 M13 32a5 5 0 1 0 10 0a5 5 0 1 0-10 0 M13.2 30.5L8.4 14 M21.8 28.6L15.8 13.4 M8 12a4 4 0 1 0 8 0a4 4 0 1 0-8 0 M12.5 8L34.5 6 M15.8 13.4L35 12 M32 9a3 3 0 1 0 6 0a3 3 0 1 0-6 0 M37 11.5l2.5 4.5 M37 23l-1.5-5 8-4 3 4.5"
  :controller => "M12 12h24v32H12z M15 44v3 M33 44v3 M16 17h10v7H16z M31 18v1 M31 23v1 M16 33h16 M16 38h16"
  :fixture    => "M4 28h40v5H4z M10 33v14 M38 33v14 M10 41h28 M9 28V17h10v4 M39 28V17H29v4 M15 21h18v7H15z"
  :tooling    => "M19 12h10v6H19z M13 18h22v10H13z M16 28l-4 9 7 10 M32 28l4 9-7 10 M24 22v2"
  :conveyor   => "M7 28h34a4 4 0 0 1 0 8H7a4 4 0 0 1 0-8z M8 32h1 M18 32h1 M29 32h1 M39 32h1 M11 36v11 M37 36v11 M17 16h14v12H17z M24 16v4"
  :vision     => "M8 47h12 M14 47V13h12 M26 8h12v10H26z M29 18v4h6v-4 M29 27l-4 12 M35 27l4 12 M32 28v11"
  :guarding   => "M6 47V12 M42 47V12 M6 16h36v24H6z M15 16v24 M24 16v24 M33 16v24 M6 24h36 M6 32h36"
  :other      => "M10 22h28v25H10z M10 27h28 M10 42h28 M13 42l22-15"
}

pub view Drawing(kind: Kind, ...svg) {
  <svg class="drawing" viewBox="0 0 48 48" aria-hidden="true" ...><path d={outline(kind)}/></svg>
}

const max_drawn = 5

// A cell's first few parts in a row, each in the color of the side that it would go to.
pub view CellDrawing(listing: Listing, contest: Contest) {
  <div class="cell-drawing for-{contest.leader().name}">
    for i in 0..min(max_drawn, listing.parts.size) {
      kind = listing.parts[i].kind
      <Drawing
        kind={kind}
        class.tall={kind is :arm}
        class.sold={contest.is_winning(:whole) or contest.is_winning(:part(i))}
      />
    }
  </div>
}
