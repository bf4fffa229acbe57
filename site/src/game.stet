// One raffle in play: its division, what the player is holding, and the steps that can be undone.

// This covers every move, including any that's added later, on a table of any grain.
must not panic

import extra/undo
import ./adjust { adjust, is_no_better, no_better_scores_no_more, sets_the_score }
import ./division { Division, cut_from, differs_only_at, is_shared_alike }
import ./fraction { Fraction }
import ./knife
import ./offer { Offer, Suggestion, are_done, beats_any_sizes, differs_by }
import ./squeeze { Squeeze, is_squeeze_of }

// A wedge has been cut, but still counts as part of its cake. A piece is on a plate.
pub type Hand = empty | wedge(cake: Int, crumbs: Int) | piece(cake: Int, plate: Int)

// How much of what's left of this cake has been cut off, and is waiting to be served.
pub fn Hand.cut_from(self, cake: Int) -> Int {
  if self is :wedge(held, crumbs) and held == cake { crumbs } else { 0 }
}

// What the page has to say about the latest step.
pub type Remark =
  | nothing
  | cut_first
  | cake_gone(cake: Int)
  | plate_too_full(plate: Int)
  | adjusted(squeeze: Squeeze, score_before: Fraction?)
  | hopeless(squeeze: Squeeze)

pub type Game {
  pub readonly division: Division,
  pub readonly hand: Hand = :empty,
  pub readonly remark: Remark = :nothing,
  pub readonly suggestion: Suggestion? = none,
  pub readonly history: undo.History<Division> = undo.History<Division>.new(),
  // All the trims of a piece, while it's held, are one step to undo.
  is_trimming: Bool = false,
}
  // No move leaves behind what adjusting found out about an earlier table.
  claim is_true_of(@remark, @division)
  claim can_be_held(@hand, @division)
  // A suggestion that's on show has something left to do.
  claim if @suggestion is some(:change(offer)) { not are_done(offer.changes, @division) }
  // Undo and Redo bring back an earlier table, and no other move changes the raffle's numbers.
  claim every pub method except [undo, redo] { @division.raffle == old @division.raffle }
  // Only making a suggestion marks a table as helped, and only emptying it takes the mark away.
  // Undo, Redo and `change_to` bring a whole table, with its own mark.
  claim every pub method except [undo, redo, change_to, make_the_change] {
    @division.is_helped == (old @division.is_helped and not @division.pieces.is_empty())
  }
  // A suggestion stays as it is until all its changes are done, or if it has none, until the table
  // changes. No move brings one back.
  claim every pub method except [show, dismiss_suggestion, make_the_change, start_over] {
    @suggestion
      == if stays(old @suggestion, old @division, @division) { old @suggestion } else { none }
  }

spec fn stays(suggestion: Suggestion?, before: Division, after: Division) -> Bool {
  if suggestion is some(:change(offer)) {
    not are_done(offer.changes, after)
  } else {
    after == before
  }
}

spec fn can_be_held(hand: Hand, division: Division) -> Bool {
  match hand {
    :empty => true
    :wedge(cake, crumbs) => 0 <= cake < division.raffle.cakes
      and 0 < crumbs <= division.whole() - cut_from(division.pieces, cake)
    :piece(cake, plate) => any piece in division.pieces { piece.is_of(cake, plate) }
  }
}

spec fn changes_only_the_held_piece(hand: Hand, before: Division, after: Division) -> Bool {
  if hand is :piece(cake, plate) {
    differs_only_at(after, before, cake, plate, plate)
  } else {
    identical(after, before)
  }
}

spec fn is_true_of(remark: Remark, division: Division) -> Bool {
  match remark {
    :nothing | :cut_first => true
    :cake_gone(cake) =>
      0 <= cake < division.raffle.cakes and cut_from(division.pieces, cake) == division.whole()
    :plate_too_full(plate) => 0 <= plate < division.raffle.winners
    :adjusted(squeeze, _) => sets_the_score(squeeze, division)
    :hopeless(squeeze) =>
      is_squeeze_of(squeeze, division.raffle, division.pieces) and squeeze.is_hopeless()
  }
}

pub fn Game.new(take division: Division) -> Game { Game { division } }

pub fn Game.held_cake(self) -> Int? {
  match @hand {
    :empty => none
    :wedge(cake, _) | :piece(cake, _) => cake
  }
}

pub fn Game.held_size(self) -> Int? {
  match @hand {
    :empty => none
    :wedge(_, crumbs) => crumbs
    :piece(cake, plate) => @division.size_of(cake, plate)
  }
}

// Whether the latest step found that this piece is one of those that keep the score down.
pub fn Game.is_pinched(self, cake: Int, plate: Int) -> Bool {
  require 0 <= cake < @division.raffle.cakes, 0 <= plate < @division.raffle.winners

  @remark is :adjusted(squeeze, _) and squeeze.pinches(cake, plate)
}

// The sizes that what's held could be trimmed or widened to, in order.
pub fn Game.stops(self) -> List<Int> {
  // Even between two marks, the knife has a place to start from.
  claim if @held_size() is some(size) { result.has(size) }
  claim if @hand is :wedge(cake, _) { result.has(@division.left_of(cake)) }

  match @hand {
    :empty => []
    :wedge(cake, crumbs) => knife.stops(@division, @division.left_of(cake), also: [crumbs])
    :piece(cake, plate) => {
      size = @division.size_of(cake, plate)
      room = min(@division.left_of(cake), @division.whole() - @division.portion(plate))
      knife.stops(@division, size + room, also: [size, size + @division.owed(plate)])
    }
  }
}

// The size at which the held piece would give its plate an equal share, if it can be made so.
pub fn Game.fitting_size(self) -> Int? {
  claim if @hand is :piece(cake, plate) {
    fitted = @division.size_of(cake, plate) + @division.share() - @division.portion(plate)
    is_possible = 0 < fitted <= @division.size_of(cake, plate) + @division.left_of(cake)
    result == if is_possible and @held_size() != fitted { some(fitted) } else { none }
  } else {
    result is none
  }

  claim if result is some(fitted) { @stops().has(fitted) }

  :piece(cake, plate) = @hand else return none
  size = @division.size_of(cake, plate) + @division.owed(plate)
  if @division.owed(plate) != 0 and @stops().has(size) { size } else { none }
}

// Cuts a wedge at `turn` of the way round the cake, or one of a handy size if that's none.
pub fn Game.cut(edit self, cake: Int, turn: F64?) {
  require 0 <= cake < @division.raffle.cakes
  claim identical(@division, old @division)
  claim if @division.left_of(cake) > 0 { @hand is :wedge(held, _) and held == cake }

  if knife.wedge_for(@division, cake, turn) is some(crumbs) {
    @hold(:wedge(cake, crumbs))
  } else {
    @remark = :cake_gone(cake)
  }
}

pub fn Game.pick_up(edit self, cake: Int, plate: Int) {
  claim identical(@division, old @division)

  if @division.size_of(cake, plate) > 0 { @hold(:piece(cake, plate)) }
}

pub fn Game.let_go(edit self) {
  claim identical(@division, old @division)

  @hold(:empty)
}

// A held piece goes back to its own cake. Otherwise this cuts a wedge.
pub fn Game.choose_cake(edit self, cake: Int, turn: F64?) {
  require 0 <= cake < @division.raffle.cakes

  if @hand is :piece(held, _) and held == cake { @put_back() } else { @cut(cake, turn) }
}

// Whether what's held is a wedge, or another plate's piece.
pub fn Game.has_cake_for(self, plate: Int) -> Bool {
  match @hand {
    :empty => false
    :wedge(_, _) => true
    :piece(_, from) => from != plate
  }
}

// Serves what's held, if that's from somewhere else. Otherwise this picks up the plate's piece of
// `pointed_cake`, or failing that, each of its pieces in turn.
pub fn Game.choose_plate(edit self, plate: Int, pointed_cake: Int? = none) {
  require 0 <= plate < @division.raffle.winners

  if @has_cake_for(plate) { return @serve(plate) }
  if pointed_cake is some(cake) {
    return if @hand == :piece(cake, plate) { @let_go() } else { @pick_up(cake, plate) }
  }

  cakes = @division.pieces.filter(piece => piece.plate == plate).map(piece => piece.cake)
  next = if @held_cake() is some(held) and cakes.find(held) is some(at) { at + 1 } else { 0 }
  if cakes.get(next) is some(cake) { @pick_up(cake, plate) } else { @let_go() }
  if cakes.is_empty() { @remark = :cut_first }
}

pub fn Game.serve(edit self, plate: Int) {
  require 0 <= plate < @division.raffle.winners
  spec before = old @division
  spec added = match old @hand {
    :empty => 0
    :wedge(_, crumbs) => crumbs
    :piece(cake, from) => if from == plate { 0 } else { before.size_of(cake, from) }
  }

  // What won't fit stays in the hand. Otherwise all of it goes on that plate, and nothing else
  // moves.
  claim if before.portion(plate) + added > before.whole() {
    identical(@division, before) and @hand == old @hand and @remark == :plate_too_full(plate)
  } else {
    @hand is :empty and match old @hand {
      :empty => identical(@division, before)
      :wedge(cake, _) => @division.size_of(cake, plate) == before.size_of(cake, plate) + added
        and differs_only_at(@division, before, cake, plate, plate)
      :piece(cake, from) => @division.size_of(cake, plate) == before.size_of(cake, plate) + added
        and @division.size_of(cake, from) == before.size_of(cake, from) - added
        and differs_only_at(@division, before, cake, from, plate)
    }
  }

  var next = @division
  match @hand {
    :empty => return
    :wedge(cake, crumbs) => next.serve(cake, plate, crumbs)
    :piece(cake, from) => next.pass(cake, from, plate)
  } catch refusal {
    if refusal is :not_enough_cake { panic("what's held is never more than its cake has") }
    @remark = :plate_too_full(plate)
    return
  }

  @change_to(next)
}

pub fn Game.put_back(edit self) {
  claim @hand is :empty and changes_only_the_held_piece(old @hand, old @division, @division)
  claim if old @hand is :piece(cake, plate) { @division.size_of(cake, plate) == 0 }

  :piece(cake, plate) = @hand else return @let_go()
  var next = @division
  next.resize(cake, plate, 0) catch _ { panic("a piece can always go back") }
  @change_to(next)
}

// Leaves about half of the held piece on its plate, and holds the rest as a wedge for someone else.
pub fn Game.split(edit self) {
  claim changes_only_the_held_piece(old @hand, old @division, @division)

  // Both parts have some cake, and together they're the piece that was held.
  claim if old @hand is :piece(cake, plate) and old @can_split() {
    @division.size_of(cake, plate) > 0
      and @hand == :wedge(cake, old @division.size_of(cake, plate) - @division.size_of(cake, plate))
  }

  :piece(cake, plate) = @hand else return
  size = @division.size_of(cake, plate)
  kept = knife.half_of(@division, size) else return
  var next = @division
  next.resize(cake, plate, kept) catch _ { panic("a piece can always shrink") }
  @change_to(next)
  @hold(:wedge(cake, size - kept))
}

pub fn Game.can_split(self) -> Bool {
  @hand is :piece(cake, plate)
    and knife.half_of(@division, @division.size_of(cake, plate)) is not none
}

// Changes the size of what's held, to one of its stops.
pub fn Game.trim(edit self, crumbs: Int) {
  claim changes_only_the_held_piece(old @hand, old @division, @division)
  claim @held_size() == if old @stops().has(crumbs) { some(crumbs) } else { old @held_size() }

  if not @stops().has(crumbs) or @held_size() == crumbs { return }
  @remark = :nothing
  match @hand {
    :empty => {}
    :wedge(cake, _) => @hand = :wedge(cake, crumbs)
    :piece(cake, plate) => {
      var next = @division
      next.resize(cake, plate, crumbs) catch _ { panic("every stop fits") }
      @set_table(next, is_new_step: not @is_trimming)
      @is_trimming = true
    }
  }
}

// Trims what's held by some stops, or widens it if `steps` is positive.
pub fn Game.nudge(edit self, steps: Int) {
  claim changes_only_the_held_piece(old @hand, old @division, @division)

  stops = @stops()
  at = stops.find(@held_size() else return) else return
  @trim(stops[at + steps.clamp(-at, stops.size - 1 - at)])
}

pub fn Game.adjust_cuts(edit self) {
  claim is_shared_alike(@division, old @division)

  // It makes the table fair, or else refuses and leaves the table and Undo alone.
  claim if @remark is :hopeless(_) {
    identical(@division, old @division) and identical(@history, old @history)
  } else {
    @division.is_fair() and @remark is :adjusted(_, before) and before == old @division.score()
  }

  // A fair division stays fair, and neither its smallest piece nor its score goes down.
  claim if old @division.is_fair() {
    @division.is_fair() and is_no_better(old @division, @division)
  }

  claim if old @division.score() is some(before) and @division.score() is some(after) {
    not after.is_below(before)
  }

  // It refuses only if no sizes are fair, and otherwise no fair sizes beat the ones that it leaves.
  claim every rival: Division {
    if rival.is_fair() and is_shared_alike(rival, old @division) {
      @remark is :adjusted(_, _) and is_no_better(rival, @division)
    }
  }

  score_before = @division.score()
  adjusted = adjust(@division) catch hopeless {
    @let_go()
    @remark = :hopeless(hopeless.squeeze)
    return
  }

  @change_to(adjusted.division)
  proof no_better_scores_no_more(old @division, @division)
  @remark = :adjusted(adjusted.squeeze, score_before)
}

pub fn Game.offer(self) -> read Offer? {
  if @suggestion is some(:change(offer)) { offer } else { none }
}

// The suggestion that's on show, unless it was for an earlier table.
pub fn Game.fresh_suggestion(self) -> Suggestion? {
  if @offer() is some(offer) and offer.before != @division { none } else { @suggestion }
}

pub fn Game.show(edit self, take suggestion: Suggestion) {
  require if suggestion is :change(offer) { offer.before == @division }
  claim @suggestion == suggestion and @hand is :empty
  claim identical(@division, old @division) and identical(@history, old @history)

  @let_go()
  @suggestion = suggestion
}

pub fn Game.dismiss_suggestion(edit self) { @suggestion = none }

// Whether making the rest of the suggestion would keep its promise, after the moves since asking.
pub fn Game.can_make_the_change(self) -> Bool {
  claim if @suggestion is some(:change(offer)) and offer.before == @division { result }

  @offer() is some(offer) and offer.renewed_for(@division) is not none
}

pub fn Game.make_the_change(edit self) {
  claim if old @suggestion is some(:change(offer)) and old @can_make_the_change() {
    @division.is_fair()
      and @division.score() == offer.score()
      and beats_any_sizes(@division, old @division)
      and differs_by(@division, old @division, offer.changes)
      and @division.is_helped
      and @suggestion is none
  } else {
    identical(self, old self)
  }

  offer = @offer() else return
  after = copy (offer.renewed_for(@division) else return).after
  score_before = @division.score()
  @dismiss_suggestion()
  @change_to(after.division)
  @remark = :adjusted(after.squeeze, score_before)
}

pub fn Game.start_over(edit self) {
  claim @suggestion is none

  @dismiss_suggestion()
  @change_to(Division(@division.raffle))
}

pub fn Game.undo(edit self) { @retrace(:back) }

pub fn Game.redo(edit self) { @retrace(:forward) }

type Direction = back | forward

fn Game.retrace(edit self, direction: Direction) {
  @let_go()
  var next = @division
  match direction {
    :back => @history.undo(edit next)
    :forward => @history.redo(edit next)
  }

  @set_table(next, is_new_step: false)
}

// What's held may not be part of the new division, so this always empties the hand.
pub fn Game.change_to(edit self, take next: Division) {
  require next.raffle == @division.raffle
  claim identical(@division, next) and @hand is :empty

  @let_go()
  @set_table(next)
}

// Every change to the table is made here, so no move has to remember Undo or the suggestion.
fn Game.set_table(edit self, take next: Division, is_new_step: Bool = true) {
  proved require can_be_held(@hand, next) and @remark is :nothing

  if next == @division { return }
  has_more_to_do = @offer() is some(offer) and not are_done(offer.changes, next)
  if not has_more_to_do { @suggestion = none }
  before = replace(edit @division, next)
  if is_new_step { @history.record(before) }
}

fn Game.hold(edit self, hand: Hand) {
  proved require can_be_held(hand, @division)

  @hand = hand
  @remark = :nothing
  @is_trimming = false
}
