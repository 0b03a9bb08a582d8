// Lemmas about `most_in`.
part of rest_rules

// Any piece can play the part that the last one has in the definition.
proof fn any_piece_can_be_last(pieces: [Int], at: Int, count: Int) {
  require 0 <= at < pieces.size, count >= 1
  claim most_in(pieces, count)
    == max(most_in(pieces.without(at), count), most_in(pieces.without(at), count - 1) + pieces[at])

  if at < pieces.size - 1 {
    earlier = pieces[..pieces.size - 1]
    any_piece_can_be_last(earlier, at, count)
    if count > 1 { any_piece_can_be_last(earlier, at, count - 1) }
  }
}

proof fn order_is_ignored(a: [Int], b: [Int], count: Int) {
  require is_permutation(a, b)
  claim most_in(a, count) == most_in(b, count)

  if count >= 1 and a.last() is some(last) and b.find(last) is some(at) {
    any_piece_can_be_last(b, at, count)
    order_is_ignored(a[..a.size - 1], b.without(at), count)
    order_is_ignored(a[..a.size - 1], b.without(at), count - 1)
  }
}

proof fn longest_hold_most(pieces: [Int], count: Int) {
  require count >= 0, pieces.is_sorted(), every piece in pieces { piece >= 0 }
  claim most_in(pieces, count) == pieces[max(pieces.size - count, 0)..].sum()

  if count >= 1 and pieces.last() is some(last) {
    longest_hold_most(pieces[..pieces.size - 1], count - 1)
  }
}

proof fn one_piece_is_the_longest(pieces: [Int]) {
  require every piece in pieces { piece >= 0 }
  claim is_longest(most_in(pieces, 1), pieces)

  if pieces.size > 0 { one_piece_is_the_longest(pieces[..pieces.size - 1]) }
}

pub proof fn longer_pieces_hold_more(shorter: [Int], longer: [Int], count: Int) {
  require shorter.size == longer.size, every at, piece in shorter { piece <= longer[at] }
  claim most_in(shorter, count) <= most_in(longer, count) and shorter.sum() <= longer.sum()

  if shorter.size > 0 {
    longer_pieces_hold_more(shorter[..shorter.size - 1], longer[..longer.size - 1], count)
    longer_pieces_hold_more(shorter[..shorter.size - 1], longer[..longer.size - 1], count - 1)
  }
}

pub proof fn more_pieces_hold_more(pieces: [Int], count: Int) {
  claim 0 <= most_in(pieces, count - 1) <= most_in(pieces, count)

  if pieces.size > 0 {
    more_pieces_hold_more(pieces[..pieces.size - 1], count)
    more_pieces_hold_more(pieces[..pieces.size - 1], count - 1)
  }
}

pub proof fn grown_piece_can_be_chosen(shorter: [Int], longer: [Int], grown: Int, count: Int) {
  require shorter.size == longer.size, every at, piece in shorter { 0 <= piece <= longer[at] }
  require 0 <= grown < shorter.size, count >= 1
  claim most_in(shorter, count - 1) + (longer[grown] - shorter[grown]) <= most_in(longer, count)

  // Choose the grown piece, and then the best of the others.
  any_piece_can_be_last(longer, grown, count)
  longer_pieces_hold_more(shorter.without(grown), longer.without(grown), count - 1)
  more_pieces_hold_more(shorter.without(grown), count - 1)
}

pub proof fn empty_pieces_are_ignored(pieces: [Int], count: Int) {
  claim most_in(pieces.filter(piece => piece != 0), count) == most_in(pieces, count)
  claim pieces.filter(piece => piece != 0).sum() == pieces.sum()

  if pieces.size > 0 {
    empty_pieces_are_ignored(pieces[..pieces.size - 1], count)
    empty_pieces_are_ignored(pieces[..pieces.size - 1], count - 1)
    more_pieces_hold_more(pieces[..pieces.size - 1], count)
  }
}

// One more piece can be chosen, unless those that are chosen hold all the rest.
proof fn another_piece_adds(pieces: [Int], least: Int, count: Int) {
  require count >= 1, least >= 0, every piece in pieces { piece == 0 or piece >= least }
  claim most_in(pieces, count) >= most_in(pieces, count - 1) + least
    or most_in(pieces, count - 1) == pieces.sum()

  if pieces.size > 0 {
    earlier = pieces[..pieces.size - 1]
    another_piece_adds(earlier, least, count)
    if count > 1 { another_piece_adds(earlier, least, count - 1) }
  }
}

// A new piece that's no longer than any other only helps if there's room for them all.
pub proof fn shortest_piece_is_spare(pieces: [Int], more: [Int], at: Int, count: Int) {
  require 0 <= at < pieces.size, more.size == pieces.size, count >= 1
  require pieces[at] == 0, more[at] >= 0
  require every other, piece in pieces { other == at or piece == more[other] }
  require every piece in pieces { piece == 0 or piece >= more[at] }
  claim most_in(more, count) <= most_in(pieces, count)
    or pieces.sum() <= most_in(pieces, count - 1) <= most_in(pieces, count)

  any_piece_can_be_last(more, at, count)
  more_pieces_hold_more(pieces, count)
  another_piece_adds(pieces.without(at), more[at], count)
}
