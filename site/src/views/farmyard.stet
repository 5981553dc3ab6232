// Draws a board. It's used for the yard in play, and for the small ones beside it.
import ../rules/board { Board }
import ../rules/order { Order, Piece, Side }
import ../rules/yard { Square, Yard }
import ./figures

const cell = 100
const field = yard.width * cell

// The fence and the compass take up this much on each side of the field.
const verge = 36

fn center_x(square: Square) -> Int { yard.column(square) * cell + cell / 2 }
fn center_y(square: Square) -> Int { yard.row(square) * cell + cell / 2 }
fn at(square: Square) -> Text { "translate({center_x(square)} {center_y(square)})" }

// A small yard leaves out the lettering, which would be too fine to read. The children are drawn
// on the ground, under the pieces.
pub view Farmyard(board: Board, label: Str, is_small: Bool = false, children: view()) {
  <svg
    class="farmyard"
    viewBox="{-verge} {-verge} {field + 2 * verge} {field + 2 * verge}"
    role="img"
    aria-label={label}
  >
    <Fence has_compass={not is_small}/>
    for square in 0..yard.square_count { <Plot square={square} holder={board.holders[square]}/> }
    <Obstacles ground={board.yard}/>
    children()
    for piece in Piece.all {
      square = board.place(piece) else continue
      <PlacedPiece piece={piece} square={square} has_tag={not is_small}/>
    }
  </svg>
}

view Fence(has_compass: Bool) {
  <rect
    class="verge"
    x={-verge}
    y={-verge}
    width={field + 2 * verge}
    height={field + 2 * verge}
    rx="14"
  />
  <rect class="soil" width={field} height={field}/>
  <path class="rails" d="M-18 -18 H{field + 18} V{field + 18} H-18Z"/>
  <path class="posts" d="M-18 -18 H{field + 18} V{field + 18} H-18Z" pathLength="48"/>
  if has_compass {
    <CompassPoint letter="N" x={field / 2} y={-18}/>
    <CompassPoint letter="E" x={field + 18} y={field / 2}/>
    <CompassPoint letter="S" x={field / 2} y={field + 18}/>
    <CompassPoint letter="W" x={-18} y={field / 2}/>
  }
}

view CompassPoint(letter: Str, x: Int, y: Int) {
  <g class="compass" transform="translate({x} {y})"><circle r="15"/><text y="6">{letter}</text></g>
}

// The scribe's squares are written on and the goose's are trodden on, so that they differ by more
// than their color.
view Plot(square: Square, holder: Side?) {
  <g
    class="plot"
    class.scribe={holder == :scribe}
    class.goose={holder == :goose}
    transform={at(square)}
  >
    <rect x="-48" y="-48" width="96" height="96" rx="9"/>
    match holder {
      some(:scribe) => <path
        class="script"
        d="M-28 -16 q5 -12 8 0 t8 0 t8 0 m8 0 q5 -12 8 0 t8 0 t8 -2 M-28 4 q5 -12 8 0 t8 0 m8 0 q5 -12 8 0 t8 0 t8 0 t8 -2 M-28 24 q5 -12 8 0 t8 0 t8 0 t8 -2"
      />
      some(:goose) => <path
        class="prints"
        d="M-13 28 l-15 -23 q8 3 12 -5 q6 7 13 2Z M13 2 l-10 -26 q7 5 13 -2 q4 8 12 5Z"
      />
      none => <path
        class="tufts"
        transform="translate({square * 17 % 44 - 22} {square * 29 % 48 - 16})"
        d="M0 0 l-7 -9 M0 0 v-13 M0 0 l7 -9"
      />
    }
  </g>
}

view Obstacles(ground: Yard) {
  if ground == :millpond {
    <g transform="translate({field / 2} {field / 2})"><figures.Pond/></g>
  }
  for square in 0..yard.square_count {
    match yard.obstacle(ground, square) {
      some(:haystack) => <g transform={at(square)}><figures.Haystack/></g>
      some(:tree) => <g transform={at(square)}><figures.Tree/></g>
      else => {}
    }
  }
}

view PlacedPiece(piece: Piece, square: Square, has_tag: Bool) {
  <g class="piece {piece.name}" style.translate="{center_x(square)}px {center_y(square)}px">
    <g transform="translate(0 -3)"><figures.Figure piece={piece}/></g>
    if has_tag {
      <rect class="tag" x="-25" y="29" width="50" height="19" rx="9"/>
      <text y="43.5">{piece.name}</text>
    }
  </g>
}

// The way that an order goes, from where its piece stands on `board`. One that's impossible is a
// cross.
pub view Trail(board: Board, order: Order, is_struck: Bool = false) {
  from = board.place(order.piece) else return
  degrees = 90 * Int(order.direction)  // The directions are listed clockwise from north.
  length = order.steps * cell - 34

  <g
    class="trail {order.side().name}"
    class.struck={is_struck}
    transform="{at(from)} rotate({degrees})"
  >
    if board.fate(order) is :captures(_) {
      <path
        class="scuffle"
        transform="translate(0 {-order.steps * cell})"
        d="M0 -56 L12 -32 L38 -42 L32 -14 L57 -2 L33 11 L43 39 L14 32 L1 57 L-12 33 L-40 42 L-32 14 L-57 0 L-33 -12 L-41 -40 L-13 -32Z"
      />
    }
    if board.allows(order) {
      <path class="shaft" d="M0 0 V{-length}"/>
      <path d="M-12 {14 - length} L0 {-length} L12 {14 - length}"/>
    } else {
      <path class="balked" d="M-12 -50 l24 -24 m-24 0 l24 24"/>
    }
  </g>
}

pub view Outline(square: Square) {
  <rect class="outline" transform={at(square)} x="-45" y="-45" width="90" height="90" rx="8"/>
}
