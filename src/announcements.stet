// Chooses the required announcements for a break.
import ./cues { Cue, length_of }
import ./rules
import ./season { Announcement, Seconds }

part proofs/announcements

// The season's announcements rank by their chances, which are 0 or more. An added one has this
// rank, so that it's chosen even before one that has no chances left.
pub const added_rank = -1

// Returns the announcements that open a break of `seconds`. Each that's waiting has one of `ranks`,
// and the lowest are chosen first. Those that are chosen play in the order that they wait in.
pub fn opening(seconds: Seconds, waiting: [Announcement], ranks: [i128]) -> List<Cue> {
  proved require ranks.size == waiting.size
  claim every cue in result { cue.item is :announcement(_) }
  claim length_of(result) == rules.announcement_time(result) <= seconds
  claim rules.announces_all_that_fit(result, seconds, waiting)
  claim rules.chooses_by_rank(result, seconds, waiting, ranks)
  claim rules.announces_only(result, waiting)
  claim rules.announces_in_order(result, waiting)

  is_chosen = choose(seconds, waiting, ranks)
  var cues = List<Cue>()
  for at, announcement in waiting {
    invariant length_of(cues)
      == rules.announcement_time(cues)
      == time_chosen(waiting, is_chosen, at)
    invariant every cue in cues { cue.item is :announcement(_) }
    invariant every done in 0..at {
      if is_chosen[done] {
        cues.has(Cue { item: :announcement(waiting[done].name), seconds: waiting[done].seconds })
      }
    }

    invariant rules.announces_only(cues, waiting[..at]) and rules.announces_in_order(cues, waiting)

    if is_chosen[at] {
      cues.push(Cue { item: :announcement(announcement.name), seconds: announcement.seconds })
    }
  }

  proof choice_reads_back(cues, seconds, waiting, ranks, is_chosen)
  cues
}

// Says which announcements go in. Each does if it fits, from the lowest rank up.
fn choose(seconds: Seconds, waiting: [Announcement], ranks: [i128]) -> List<Bool> {
  proved require ranks.size == waiting.size
  claim result.size == waiting.size and time_chosen(waiting, result, waiting.size) <= seconds
  claim every at in 0..waiting.size { has_had_its_turn(seconds, waiting, ranks, result, at) }

  order = List.filled_by(waiting.size, at => at).sorted_by(at => (ranks[at], at))

  var is_chosen = List.filled(waiting.size, false), free: Int = seconds
  for step, at in order {
    invariant 0 <= free == seconds - time_chosen(waiting, is_chosen, waiting.size)
    invariant every other in 0..waiting.size {
      if is_chosen[other] {
        every later in step..order.size { rules.ranks_before(ranks, other, order[later]) }
      }
    }

    invariant every done in order[..step] {
      has_had_its_turn(seconds, waiting, ranks, is_chosen, done)
    }

    if waiting[at].seconds <= free {
      proof choosing_takes_time(waiting, is_chosen, at)
      is_chosen[at] = true
      free -= waiting[at].seconds
    }
  }

  is_chosen
}
