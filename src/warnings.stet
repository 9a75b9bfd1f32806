// Finds the open votes that may have counted someone who had gone home during a closed session.
// Nothing public can depend on the session, so it's for a clerk to post that departure in the open.
import json { Json }
import ./archive { Archive }
import ./council { Council }
import ./entries { NumberedEntry }
import ./minutes { RecordedVote }
import ./names { Id }

const max_days_from_session = 2

pub data Warning is Json { member: Id, meeting: Id, motion: Id }

// One vote, and the members whom it may have counted wrongly, in the order of their ids.
data DoubtfulVote { at: Moment, meeting: Id, motion: Id, members: List<Id> }

pub fn of_session(council: Council, open: Archive, closed: Archive, session: Id) -> List<Warning> {
  date = closed.meeting(session).date
  departures = final_departures(closed.entries_of(session))
  if departures.is_empty() { return [] }

  roster = council.roster()
  (first, last) = (date.plus_days(-max_days_from_session), date.plus_days(max_days_from_session))
  var doubtful = List<DoubtfulVote>()
  for meeting in open.meetings_between(first, last).keys() {
    returns = first_returns(open.entries_of(meeting), departures)
    for recorded in open.minutes(council, roster, meeting).votes {
      members = counted_after_leaving(recorded, departures, returns)
      doubtful.push(DoubtfulVote {
        at: recorded.at,
        meeting,
        motion: recorded.motion.motion,
        members,
      })
    }
  }

  doubtful.sort_by(it => (it.at, it.meeting[..], it.motion[..]))
  doubtful.flat_map(vote => {
    vote.members.map(member => Warning { member, meeting: vote.meeting, motion: vote.motion })
  })
}

// When each member left the session, unless they came back to it.
fn final_departures(take entries: List<NumberedEntry>) -> Map<Id, Moment> {
  var departures = Map<Id, Moment>()
  for NumberedEntry { entry, .. } in minutes.in_order(entries) {
    match entry {
      :arrival(arrival) => for member in arrival.members { _ = departures.swap_remove(member) }
      :departure(departure) => for member in departure.members { departures[member] = departure.at }
      :motion(_) | :recusal(_) | :vote(_) => {}
    }
  }

  departures
}

// An entry's time and number, which give its place in the meeting.
type Place = (Moment, Int)

// The first entry of an open meeting that shows each member there, from their departure on.
fn first_returns(take entries: List<NumberedEntry>, departures: Map<Id, Moment>) -> Map<Id, Place> {
  var returns = Map<Id, Place>()
  for NumberedEntry { number, entry } in minutes.in_order(entries) {
    named: List<Id> = match entry {
      :arrival(arrival) => arrival.members
      :vote(ballots) => ballots.casters()
      :departure(_) | :motion(_) | :recusal(_) => continue
    }

    for member in named {
      if departures.get(member) is some(left) and left <= entry.at() and not returns.has(member) {
        returns[member] = (entry.at(), number)
      }
    }
  }

  returns
}

fn counted_after_leaving(
  recorded: RecordedVote,
  departures: Map<Id, Moment>,
  returns: Map<Id, Place>,
) -> List<Id> {
  recorded.vote.roll.filter_map(seat => {
    has_left = departures.get(seat.member) is some(left) and left < recorded.at
    is_back = returns.get(seat.member) is some(place) and place <= (recorded.at, recorded.number)
    if seat.is_present and has_left and not is_back { some(copy seat.member) } else { none }
  })
}
