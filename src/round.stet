// One round of offers to a rope's waiting reservations, oldest first. Searching is slow, so the
// round remembers who has gone without, and decides who is still worth trying.
import ./book { Demand }
import ./choice
import ./one_move
import ./proposal { lack }
import ./rack { Rack }

// There's a round after most orders, so each only has time for a few searches that give up.
const max_give_ups = 4

pub type Round { ruled_out: List<Demand> = [], doubt: Doubt? = none }

// What a round keeps from the first time that a search gives up.
type Doubt {
  given_up_on: List<Demand>,
  most_room: Int,  // that a single length can be given without a search
}

pub type Prospect = worth_trying | no_rope | unsure

pub fn Round.new() -> Round { Round {} }

// There's no more hope for a demand than for a smaller one that has gone without.
pub fn Round.screen(edit self, rack: Rack, demand: Demand) -> Prospect {
  if @ruled_out.any(smaller => includes(demand, smaller)) { return :no_rope }
  if not (@doubt is some(doubt) and doubt.passes_over(rack, demand)) { return :worth_trying }
  if lack(rack, demand) is none { return :unsure }
  @note_no_room(demand)
  :no_rope
}

pub fn Round.note_no_room(edit self, demand: Demand) { @ruled_out.push(demand) }

// A search that gives up moves nothing, so only the first has to work out the room.
pub fn Round.note_give_up(edit self, rack: Rack, demand: Demand) {
  if edit @doubt is some(doubt) {
    doubt.given_up_on.push(demand)
  } else {
    @doubt = Doubt { given_up_on: [demand], most_room: one_move.most_room(rack) }
  }
}

// Call this whenever a reservation has been given rope, since that changes the room.
pub fn Round.note_placed(edit self, rack: Rack) {
  if edit @doubt is some(doubt) { doubt.most_room = one_move.most_room(rack) }
}

// Whether a single length that's older than this hold has gone without, but is now within one move
// of rope. That can only be so of one that was left unsure.
pub fn Round.has_room_for_older(self, rack: Rack, at: Size) -> Bool {
  doubt = @doubt else return false
  rack.holds[..at].any(older => {
    older.place == :nowhere
      and not older.demand.is_pair
      and doubt.needs_no_search(rack, older.demand)
  })
}

fn Doubt.passes_over(self, rack: Rack, demand: Demand) -> Bool {
  @given_up_on.any(smaller => includes(demand, smaller))
    or (@given_up_on.size >= max_give_ups and not @needs_no_search(rack, demand))
}

// Whether the demand fits as things stand, or is a single length that one move would fit.
fn Doubt.needs_no_search(self, rack: Rack, demand: Demand) -> Bool {
  rack.need(demand) <= @most_room
    and (not demand.is_pair or choice.best_place(rack, demand) is not none)
}

fn includes(larger: Demand, smaller: Demand) -> Bool {
  larger.length >= smaller.length and (larger.is_pair or not smaller.is_pair)
}
