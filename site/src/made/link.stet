// A design as text. A link has `shift=TITLE.ROOMS.DOORS.CREW.end` after its #, where each part is
// in base64, and a room, a door or a person takes three bytes. The middle three are the puzzle's
// code, which is also what it's saved under. So none of this can change without losing players'
// links and stars.
import codec
import ../shifts/places { Person, Place }
import ../shifts/plan { Room }
import ../shifts/shift { Hand }
import ./puzzle { Design, Gap, Gate, Puzzle, Site, columns, rows }

pub const opening = "shift="

// Without this, a link that had lost its last person would still be a shift.
const ending = ".end"

// A link that's copied from a sentence may have these after it.
const punctuation = ascii_set(".,;:!?)]")

pub type Reading = design(Design) | cut_short | unreadable

pub fn write(design: Design) -> Text {
  // A link gives exactly the shift that was shared.
  claim read(result) == :design(design)
  claim result.starts_with(opening) and result.ends_with(ending)
  claim dots(result[opening.size..result.size - ending.size]) == 3

  body = dotted(codec.base64_url(design.title), code_of(design.puzzle))
  rest = "{body}{ending}"
  text = "{opening}{rest}"
  prove text.strip_prefix(opening) == rest
  prove appears_at(rest, ending, body.size)
  prove rest.trim_end_chars(punctuation) == rest
  text
}

pub fn read(text: Str) -> Reading {
  rest = text.strip_prefix(opening) else return :unreadable
  if not rest.contains(ending) { return :cut_short }
  body = rest.trim_end_chars(punctuation).strip_suffix(ending) else return :unreadable
  (title_part, some(code)) = body.cut('.') else return :unreadable
  title_bytes = decode(title_part) else return :unreadable
  title = title_bytes.utf8() else return :unreadable
  :design(Design { title, puzzle: from_code(code) else return :unreadable })
}

pub proof fn a_whole_link_is_never_cut_short(design: Design, after: Str, text: Str) {
  require text == "{write(design)}{after}"
  claim read(text) != :cut_short

  link = write(design)
  rest = text[opening.size..]
  prove appears_at(rest, ending, link.size - opening.size - ending.size)
}

pub proof fn a_link_may_end_a_sentence(design: Design, after: Str, text: Str) {
  require text == "{write(design)}{after}"
  require after.bytes.all(mark => mark is '.' | ',' | ';' | ':' | '!' | '?' | ')' | ']')
  claim read(text) == :design(design)

  link = write(design)
  prove text[link.size - 1] == 'd'
  prove text[opening.size..].trim_end_chars(punctuation) == link[opening.size..]
  prove link[opening.size..].trim_end_chars(punctuation) == link[opening.size..]
}

// Whatever opens has three dots before its ending, and a link only has that many at its very end.
pub proof fn a_cut_link_never_opens(design: Design, text: Str) {
  require write(design).starts_with(text) and text != write(design)
  claim read(text) is not :design(_)

  link = write(design)
  rest = text.strip_prefix(opening) else return
  body = rest.trim_end_chars(punctuation).strip_suffix(ending) else return
  (title, some(code)) = body.cut('.') else return
  if from_code(code) is none { return }
  prove body == "{title}.{code}"
  prove dots(body) >= 3
  whole = link[opening.size..link.size - ending.size]
  prove dots(whole) == 3
  prove whole[..body.size] == body and whole[body.size] == '.'
  prove whole == body + whole[body.size..]
  prove dots(whole[body.size..]) >= 1
}

spec fn dots(text: [u8]) -> Int { text.count(it => it == '.') }

pub fn code_of(puzzle: Puzzle) -> Text {
  claim unpack(result) == puzzle
  claim dots(result) == 2

  sites = encode(puzzle.sites.map(pack_site))
  gates = encode(puzzle.gates.map(pack_gate))
  crew = encode(puzzle.crew.map(pack_hand))
  prove puzzle.sites.map(pack_site).filter_map(unpack_site) == puzzle.sites
  prove puzzle.gates.map(pack_gate).filter_map(unpack_gate) == puzzle.gates
  prove puzzle.crew.map(pack_hand).filter_map(unpack_hand) == puzzle.crew
  prove Puzzle.of(puzzle.sites, puzzle.gates, puzzle.crew) == puzzle
  dotted(sites, dotted(gates, crew))
}

fn dotted(first: Str, rest: Str) -> Text {
  proved require not first.has('.')
  claim result.cut('.') == (first, some(rest))
  claim dots(result) == dots(rest) + 1

  "{first}.{rest}"
}

// This refuses a code that has anything which `unpack` skipped, so each puzzle has only one.
pub fn from_code(code: Str) -> Puzzle? {
  found = try unpack(code)
  if code_of(found) == code { found } else { none }
}

fn unpack(code: Str) -> Puzzle? {
  (sites, some(rest)) = code.cut('.') else return none
  (gates, some(crew)) = rest.cut('.') else return none
  Puzzle.of(
    triples(try decode(sites)).filter_map(unpack_site),
    triples(try decode(gates)).filter_map(unpack_gate),
    triples(try decode(crew)).filter_map(unpack_hand),
  )
}

type Triple = [u8; 3]

fn encode(items: [Triple]) -> Text {
  claim decode(result) is some(bytes) and triples(bytes) == items
  claim not result.has('.')

  codec.base64_url(List.filled_by(3 * items.size, i => items[i / 3][i % 3]))
}

fn decode(part: Str) -> List<u8>? { codec.from_base64_exact(part, codec.base64_url_safe) }

fn triples(bytes: [u8]) -> List<Triple> {
  List.filled_by(bytes.size / 3, i => [bytes[3 * i], bytes[3 * i + 1], bytes[3 * i + 2]])
}

fn bit(is_set: Bool, value: u8) -> u8 {
  if is_set { value } else { 0 }
}

fn has_bit(flags: u8, value: u8) -> Bool { flags / value % 2 == 1 }

fn place_with(letter: u8) -> Place? { Place.all.first_where(place => place.letter[0] == letter) }

fn pack_site(site: Site) -> Triple {
  require site.fits()
  claim unpack_site(result) == site

  Room { place, left, top, right, bottom } = site.room
  cells = u8(64 * left + 16 * top + 4 * right + bottom)
  [place.letter[0], cells, bit(site.is_dusty, 1) + bit(site.is_empty, 2)]
}

fn unpack_site(bytes: Triple) -> Site? {
  [letter, cells, flags] = bytes
  room = Room {
    place: try place_with(letter),
    left: cells / 64,
    top: cells / 16 % 4,
    right: cells / 4 % 4,
    bottom: cells % 4,
  }

  Site { room, is_dusty: has_bit(flags, 1), is_empty: has_bit(flags, 2) }
}

fn pack_gate(gate: Gate) -> Triple {
  claim unpack_gate(result) == gate

  locks = bit(gate.is_on[0], 4) + bit(gate.is_on[1], 8) + bit(gate.is_on[2], 16)
  flags = bit(gate.gap.leads_down, 1) + bit(gate.is_open, 2) + locks
  [u8(gate.gap.column), u8(gate.gap.row), flags]
}

fn unpack_gate(bytes: Triple) -> Gate? {
  [column, row, flags] = bytes
  if column >= columns or row >= rows { return none }
  Gate {
    gap: Gap { row, leads_down: has_bit(flags, 1), column },
    is_open: has_bit(flags, 2),
    is_on: [has_bit(flags, 4), has_bit(flags, 8), has_bit(flags, 16)],
  }
}

// No two people have the same post, so its letter stands for them.
fn pack_hand(hand: Hand) -> Triple {
  claim unpack_hand(result) == hand

  [hand.person.post.letter[0], hand.starts_in.letter[0], bit(hand.has_suit, 1)]
}

fn unpack_hand(bytes: Triple) -> Hand? {
  [post, room, flags] = bytes
  person = try Person.all.first_where(it => it.post.letter[0] == post)
  Hand { person, starts_in: try place_with(room), has_suit: has_bit(flags, 1) }
}
